// The forms for customers and their sites.
import ../rules/ids { CustomerId, SiteId }
import ../rules/records { Record }
import ../rules/register { Customer, Site }
import ../store
import ./editor { RecordEditor }
import ./inputs { NameField, SelectField, filled }

pub view CustomerForm(saved: Customer?) {
  var name = saved?.name else ""
  live id = saved?.id else CustomerId(store.register.next_id)

  fn draft() -> Record? { :customer(Customer { id: @id, name: try filled(@name) }) }

  <RecordEditor noun="customer" record={:customer(@id)} draft={draft()}>
    <NameField label="Name" text={edit @name}/>
  </RecordEditor>
}

pub view SiteForm(saved: Site?) {
  var customer = saved.map(site => Int(site.customer))
  var name = saved?.name else ""
  var address = saved?.address else ""
  var notes = saved?.notes else ""
  live id = saved?.id else SiteId(store.register.next_id)

  fn draft() -> Record? {
    :site(Site {
      id: @id,
      customer: CustomerId(try @customer),
      name: try filled(@name),
      address: @address.trim(),
      notes: @notes.trim(),
    })
  }

  <RecordEditor noun="site" record={:site(@id)} draft={draft()}>
    <SelectField
      label="Customer"
      chosen={edit @customer}
      options={store.customers.map(it => (Int(it.id), it.name))}
      if_none="Add a customer first."
    />
    <NameField label="Name" text={edit @name}/>
    <label>"Address" <input value={edit @address}/></label>
    <label>"Notes for the visit" <textarea value={edit @notes}></textarea></label>
  </RecordEditor>
}
