// What a visit report says about one machine.
import time
import ./history { Entry }
import ./ids { MachineId }

// Both days are included.
pub data Span { first: time.Date, last: time.Date } where first <= last

pub fn span_of(first: time.Date, last: time.Date) -> Span? {
  claim (result is none) == (last < first)
  claim if result is some(span) { span.first == first and span.last == last }

  if first <= last { Span { first, last } } else { none }
}

// The oldest comes first, and those of one day stay in the order that they were recorded.
pub fn entries_in(span: Span, machine: MachineId, history: [Entry]) -> List<Entry> {
  claim is_permutation(
    result,
    history.filter(it => it.machine == machine and not (it.day < span.first or it.day > span.last)),
  )
  claim every at in 1..result.size { result[at - 1].day <= result[at].day }

  history
    .filter(entry => entry.machine == machine and span.first <= entry.day <= span.last)
    .sorted_by(entry => entry.day)
}
