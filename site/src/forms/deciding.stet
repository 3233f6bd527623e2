// Recording that the customer has declined a job or put it off, and taking that back.
import time
import unicode
import ../parts/labels { UrgencyMark }
import ../parts/wording
import ../rules/bulletin { Bulletin }
import ../rules/changes { Change }
import ../rules/decision { Decision, Stance, max_safety_delay }
import ../rules/jobs { Job, job_of }
import ../rules/recorded_decisions { outstanding_for }
import ../rules/register { Machine }
import ../store
import ./editor { Editor }
import ./forms
import ./inputs { Choice, NameField }

pub view DecideButton(machine: Machine, bulletin: Bulletin) {
  <button
    class="small ghost"
    aria-label="Put off or decline {bulletin.number} on {machine.name}"
    on.click={forms.show(:decision(job_of(machine.id, bulletin)))}
  >
    "Put off or decline"
  </button>
}

pub view DecisionForm(job: Job) {
  var today = store.today()
  var is_declined: Bool? = none
  var until: time.Date? = none
  var decider = ""
  var reason = ""
  var day: time.Date? = store.today()
  live bulletins = outstanding_for(store.register, job)

  fn change() -> Change? {
    stance: Stance = if try @is_declined { :declined } else { :put_off(try @until) }
    :decide(job, Decision {
      stance,
      by: unicode.trim(@decider),
      reason: unicode.trim(@reason),
      day: try @day,
    })
  }

  <Editor
    title="Record the customer's decision"
    submit="Record decision"
    done="Decision recorded"
    change={change()}
  >
    if @bulletins.first() is some(lead) {
      <div>
        <strong>"{wording.remedy_of(lead)} on {store.register.machines[job.machine].name}"</strong>
        for bulletin in @bulletins {
          <div>
            "{bulletin.number}: {bulletin.title} " <UrgencyMark urgency={bulletin.urgency}/>
          </div>
        }
      </div>
    }
    if @bulletins.any(it => it.urgency == :safety) {
      <p class="muted">
        "Safety work can't be declined, and can be put off for at most {max_safety_delay} days from the day decided."
      </p>
    }
    <fieldset>
      <legend>"The customer has"</legend>
      <Choice chosen={edit @is_declined} option={false} label="Put it off"/>
      <Choice chosen={edit @is_declined} option={true} label="Declined it"/>
    </fieldset>
    if @is_declined == false {
      <label>"Until" <input type="date" required value={edit @until}/></label>
    }
    <div class="fields">
      <NameField label="Who decided" text={edit @decider}/>
      <label>"Day decided" <input type="date" required max="{@today}" value={edit @day}/></label>
    </div>
    <label>"Reason" <input placeholder="Optional" value={edit @reason}/></label>
  </Editor>
}

// The decision on one bulletin, if there is one.
pub view DecisionNote(machine: Machine, bulletin: Bulletin) {
  fn take_back() {
    change = Change.take_back(job_of(machine.id, bulletin))
    store.commit(store.register, change, "Decision taken back", store.today()) catch refusal {
      store.report(refusal)
    }
  }

  if store.register.decisions.get((machine.id, bulletin.id)) is some(decision) {
    <p class="decision">
      <span>{wording.describe(decision)}</span>
      <button
        class="link"
        aria-label="Take back the decision on {bulletin.number} for {machine.name}"
        on.click={take_back()}
      >
        "Take back"
      </button>
    </p>
  }
}
