// The fields that several forms use.
import page
import text_search
import unicode
import widgets/combobox { MultiSelect, Option }
import ./forms

// The text without the spaces round it, or none if that leaves nothing.
pub fn filled(text: Str) -> Text? {
  trimmed = unicode.trim(text)
  if trimmed.is_empty() { none } else { trimmed }
}

pub view NameField(label: Str, edit text: Text) {
  <label>{label} <input required autocomplete="off" value={edit @text}/></label>
}

// One of a form's radio buttons.
pub view Choice<T: Copy + Equal + Owned>(edit chosen: T?, option: T, label: Str) {
  <label>
    <input type="radio" name="choice" checked={@chosen == option} on.change={@chosen = option}/>
    {label}
  </label>
}

// Chooses one record. Each option is its id and its name.
pub view SelectField(
  label: Str,
  edit chosen: Int?,
  options: [(Int, Text)],
  if_none: Str = "Add one to the catalog first.",
) {
  <label>
    {label}
    <select required aria-label={label} value={edit @chosen}>
      <option value="">"Choose…"</option>
      for (id, name) in options key id { <option value="{id}">{name}</option> }
    </select>
    if options.is_empty() { <small>{if_none}</small> }
  </label>
}

// Chooses any number of records. `if_empty` says what it means to choose none. The pattern stops
// the form while words are typed but not picked, which would otherwise be dropped unnoticed.
pub view ChipsField(label: Str, if_empty: Str, edit chosen: List<Int>, options: [(Int, Text)]) {
  var search = ""
  var field_id = page.uuid()
  live chips = options.filter(((id, _)) => @chosen.has(id))
  live matches = options.filter(((_, name)) => text_search.contains(name, @search))

  <div class="picker">
    <label for="chips-{@field_id}">{label}</label>
    <MultiSelect
      id="chips-{@field_id}"
      placeholder={if @chips.is_empty() { if_empty }}
      pattern=" *"
      title="Pick one from the list, or clear what you typed."
      chosen={@chips.map(to_option)}
      options={@matches.map(to_option)}
      on.search={@search = value}
      on.change={
        @chosen = value.filter_map(option => option.value.to_int())
        forms.touch()
      }
    />
  </div>
}

fn to_option(choice: (Int, Text)) -> Option { Option { value: "{choice.0}", label: choice.1 } }
