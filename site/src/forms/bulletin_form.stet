// The form for a bulletin, which counts the machines that it would reach as it's filled in.
import ../rules/bulletin { Bulletin, Remedy, Urgency }
import ../rules/ids { BulletinId, KitId, ModelId, TypeId }
import ../rules/records { Record }
import ../rules/serial_text
import ../rules/survey { cases_of }
import ../store
import ./editor { RecordEditor }
import ./inputs { ChipsField, NameField, SelectField, filled }

// "What to do" holds this, the id of a replacement, or nothing until it's chosen.
const modify_choice = "modify"

fn choice_for(remedy: Remedy) -> Text {
  if remedy is :swap(replacement) { "{Int(replacement)}" } else { modify_choice }
}

fn remedy_for(choice: Str) -> Remedy? {
  if choice == modify_choice { :modify } else { :swap(TypeId(try choice.to_int())) }
}

pub view BulletinForm(saved: Bulletin?) {
  var number = saved?.number else ""
  var title = saved?.title else ""
  var details = saved?.details else ""
  var urgency = saved?.urgency else Urgency.mandatory
  var serials = serial_text.write(saved?.serials else [])
  var models = (saved?.models else []).map(it => Int(it))
  var target = saved.map(it => Int(it.target))
  var remedy = choice_for(saved?.remedy else :modify)
  var together_with = (saved?.together_with else []).map(it => Int(it))
  var unless = (saved?.unless else []).map(it => Int(it))
  var kits = (saved?.kits else []).map(it => Int(it))
  var is_withdrawn = saved?.is_withdrawn else false
  live id = saved?.id else BulletinId(store.register.next_id)
  live types = store.types.map(it => (Int(it.id), "{it.code} {it.name}"))

  fn draft() -> Bulletin? {
    Bulletin {
      id: @id,
      number: try filled(@number),
      title: try filled(@title),
      details: @details.trim(),
      urgency: @urgency,
      models: @models.map(it => ModelId(it)),
      serials: try serial_text.read(@serials),
      target: TypeId(try @target),
      together_with: @together_with.map(it => TypeId(it)),
      unless: @unless.map(it => TypeId(it)),
      remedy: try remedy_for(@remedy),
      kits: @kits.map(it => KitId(it)),
      is_withdrawn: @is_withdrawn,
    }
  }

  <RecordEditor
    noun="bulletin"
    record={:bulletin(@id)}
    hint={
      if serial_text.read(@serials) is none { "The serial numbers can't be read." } else { none }
    }
    draft={draft().map(it => Record.bulletin(it))}
  >
    <div class="fields">
      <NameField label="Number" text={edit @number}/>
      <UrgencyField urgency={edit @urgency}/>
    </div>
    <NameField label="Title" text={edit @title}/>
    <div class="fields">
      // A replacement was chosen for one module, so it doesn't carry over to another.
      <div on.change={if @remedy != modify_choice { @remedy = "" }}>
        <SelectField label="Module to work on" chosen={edit @target} options={@types}/>
      </div>
      <RemedyField target={@target} chosen={edit @remedy}/>
      <ChipsField
        label="Models"
        if_empty="All"
        chosen={edit @models}
        options={store.models.map(it => (Int(it.id), it.code))}
      />
      <SerialsField text={edit @serials}/>
      <ChipsField
        label="Only with all of"
        if_empty="No condition"
        chosen={edit @together_with}
        options={@types}
      />
      <ChipsField
        label="Not with any of"
        if_empty="No condition"
        chosen={edit @unless}
        options={@types}
      />
    </div>
    <ChipsField
      label="Kits"
      if_empty="None"
      chosen={edit @kits}
      options={store.kits.map(it => (Int(it.id), "{it.number} {it.name}"))}
    />
    <label>"Instructions" <textarea value={edit @details}></textarea></label>
    if saved is not none {
      <label><input type="checkbox" checked={edit @is_withdrawn}/>"Withdrawn by the factory"</label>
    }
    if draft() is some(drafted) { <Reach bulletin={drafted}/> }
  </RecordEditor>
}

view UrgencyField(edit urgency: Urgency) {
  <label>
    "Urgency"
    <select aria-label="Urgency" value={edit @urgency}>
      for choice in Urgency.all { <option value={choice.name}>{choice.label}</option> }
    </select>
  </label>
}

view RemedyField(target: Int?, edit chosen: Text) {
  live station = store.types.first_where(it => Int(it.id) == target)?.station

  <label>
    "What to do"
    <select required aria-label="What to do" value={edit @chosen}>
      <option value="">"Choose…"</option>
      <option value={modify_choice}>"Modify it"</option>
      for it in store.types if it.station == @station and Int(it.id) != target {
        <option value="{Int(it.id)}">"Swap it for {it.code}"</option>
      }
    </select>
  </label>
}

view SerialsField(edit text: Text) {
  <label>
    "Serial numbers"
    <input aria-label="Serial numbers" placeholder="All" value={edit @text}/>
    <small class.danger={serial_text.read(@text) is none}>
      "Write them as 1000-1299, 1450, 3000-"
    </small>
  </label>
}

view Reach(bulletin: Bulletin) {
  live cases = cases_of(bulletin, store.surveys)
  live open = @cases.count(case => case.verdict == :open)
  live unsure = @cases.count(case => case.verdict == :check_on_site)

  <p class="alert" role="status">
    "This would be open on {@open.with_noun("machine", "machines")}, with {@unsure} more to check on site."
  </p>
}
