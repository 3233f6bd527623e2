// The first screen: every customer's sites, and how each machine stands.
import icons { Icon }
import ../backup { SampleNote }
import ../forms/forms
import ../parts/drawing { Thumbnail }
import ../parts/labels { SurveyBadges, model_and_serial }
import ../parts/record_table { RecordRow, RecordTable }
import ../rules/ids { CustomerId }
import ../rules/register { Customer, Site }
import ../shell { Shell }
import ../store

view Sites() at "/" in Shell {
  <title>"Sites · Retrofit Register"</title>
  <header>
    <hgroup>
      <h1>"Where are you going next?"</h1>
      <p>"Choose a site to see its outstanding work, and what to pack."</p>
    </hgroup>
    <button on.click={forms.show(:site(none))}><Icon name={icons.plus}/>"Add site"</button>
  </header>
  <SampleNote/>
  <Totals/>
  if store.sites.is_empty() {
    <p class="empty">
      "There are no sites yet. Add a customer below, and then its first site. Its machines will need models and module types from the catalog."
    </p>
  }
  <div class="sites">
    for customer in store.customers {
      for site in store.sites if site.customer == customer.id { <SiteCard site={site}/> }
    }
  </div>
  <section>
    <h2>"Customers"</h2>
    <RecordTable
      noun="customer"
      headings={["Customer", "Sites"]}
      rows={store.customers.map(customer => row_for(customer))}
      on.add={forms.show(:customer(none))}
      on.edit={forms.show(:customer(store.register.customers[CustomerId(value)]))}
    />
  </section>
}

fn row_for(customer: Customer) -> RecordRow {
  names = store.sites.filter(site => site.customer == customer.id).map(site => site.name)
  RecordRow { id: Int(customer.id), first: customer.name, second: names.join(", ") }
}

view Totals() {
  <dl class="stats">
    <div><dt>"Machines"</dt><dd>"{store.surveys.size}"</dd></div>
    <div>
      <dt>"With work due"</dt><dd>"{store.surveys.count(it => not it.open().is_empty())}"</dd>
    </div>
    <div>
      <dt>"With safety work due"</dt>
      <dd>"{store.surveys.count(it => it.open_for_safety() > 0)}"</dd>
    </div>
    <div>
      <dt>"To check on site"</dt>
      <dd>"{store.surveys.count(it => it.standing == :check_on_site)}"</dd>
    </div>
    <div><dt>"Clear"</dt><dd>"{store.surveys.count(it => it.standing == :clear)}"</dd></div>
  </dl>
}

view SiteCard(site: Site) {
  live surveys = store.surveys.filter(survey => survey.machine.site == site.id)

  <article class="card site">
    <header class="row">
      <hgroup>
        <h2>{site.name}</h2>
        <p>{store.register.customers[site.customer].name}</p>
      </hgroup>
      <a
        class="button end"
        href="/sites/{Int(site.id)}"
        aria-label="Plan a trip to {store.site_names[site.id]}"
      >
        "Plan a trip"<Icon name={icons.arrow_right}/>
      </a>
    </header>
    if @surveys.is_empty() { <p class="muted">"No machines are recorded here yet."</p> }
    for survey in @surveys key survey.machine.id {
      <a class="machine" href="/machines/{Int(survey.machine.id)}">
        <Thumbnail survey={survey}/>
        <span class="name">
          <strong>{survey.machine.name}</strong><small>{model_and_serial(survey.machine)}</small>
        </span>
        <SurveyBadges survey={survey}/>
      </a>
    }
  </article>
}
