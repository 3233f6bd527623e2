// The forms for booking a module in, correcting its record, and scrapping it.
import ../rules/ids { BulletinId, ModuleId, TypeId }
import ../rules/inventory { Module }
import ../rules/workshop { Operation }
import ../store
import ./editor { Editor }
import ./inputs { SelectField }
import ./work { WorkForm }

pub view SpareForm() {
  var chosen: Int? = none

  <WorkForm
    title="Add a spare to the store"
    submit="Add"
    done="Spare added"
    operation={@chosen.map(id => Operation.stock(TypeId(id)))}
  >
    <SelectField
      label="Module type"
      chosen={edit @chosen}
      options={store.types.map(it => (Int(it.id), "{it.code} {it.name}"))}
    />
  </WorkForm>
}

pub view StrikeOutForm(module: ModuleId, bulletin: BulletinId) {
  <WorkForm
    title="Strike out a modification"
    submit="Strike it out"
    done="Modification struck out"
    operation={:strike_out(module, bulletin)}
  >
    <p>"Do this if it was recorded by mistake. The history will show both entries."</p>
  </WorkForm>
}

pub view ScrapForm(module: Module) {
  <Editor
    title="Scrap {module.tag()}?"
    submit="Scrap it"
    done="Scrapped {module.tag()}"
    change={:delete(:module(module.id))}
  >
    <p>"It leaves the register, along with any modifications that it has."</p>
  </Editor>
}
