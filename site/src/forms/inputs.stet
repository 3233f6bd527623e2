// The fields that several forms use.
import unicode

// The text without the spaces round it, or none if that leaves nothing.
pub fn filled(text: Str) -> Text? {
  trimmed = unicode.trim(text)
  if trimmed.is_empty() { none } else { trimmed }
}

pub view NameField(label: Str, edit text: Text) {
  <label>{label} <input required autocomplete="off" value={edit @text}/></label>
}

// Chooses one record. Each option is its id and its name.
pub view SelectField(
  label: Str,
  edit chosen: Int?,
  options: [(Int, Text)],
  if_none: Str = "Add one to the catalog first.",
) {
  <label>
    {label}
    <select required aria-label={label} value={edit @chosen}>
      <option value="">"Choose…"</option>
      for (id, name) in options key id { <option value="{id}">{name}</option> }
    </select>
    if options.is_empty() { <small>{if_none}</small> }
  </label>
}
