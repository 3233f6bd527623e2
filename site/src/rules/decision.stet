// One decision: a customer's word that some work won't be done, or won't be done yet. What becomes
// of it in a register is in recorded_decisions.stet.
import json { Json }
import time { days_between }
import unicode
import ./bulletin { Bulletin }

pub const max_safety_delay = 90  // In days, from the day decided.

pub type Stance = declined | put_off(until: time.Date)
pub Stance is Json

pub data Decision is Json { stance: Stance, by: Text, reason: Text = "", day: time.Date }

pub spec fn Decision.is_allowed_for(self, bulletin: Bulletin) -> Bool {
  not unicode.trim(@by).is_empty() and match @stance {
    :declined => bulletin.urgency != :safety
    :put_off(until) => days_between(@day, until) >= 1
      and if bulletin.urgency == :safety { days_between(@day, until) <= 90 }
  }
}

// Why the decision can't be made for this bulletin, or none if it can.
pub fn Decision.objection(self, bulletin: Bulletin) -> Text? {
  claim (result is none) == @is_allowed_for(bulletin)

  if unicode.trim(@by).is_empty() { return "Say who decided." }
  if @stance is :put_off(until) and days_between(@day, until) <= 0 {
    return "It has to be put off until later than the day decided."
  }

  if bulletin.urgency != :safety { return none }
  :put_off(end) = @stance else return "{bulletin.number} is for safety, so it can't be declined."
  if days_between(@day, end) <= max_safety_delay { return none }
  "{bulletin.number} is for safety, so it can be put off for at most {max_safety_delay} days from the day decided."
}
