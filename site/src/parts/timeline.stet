import locale
import ../rules/history { Entry }
import ./labels { ShiftBadges }

// The latest entry comes first.
pub view Timeline(entries: [Entry]) {
  <section>
    <h2>"History"</h2>
    if entries.is_empty() { <p class="muted">"No work has been recorded yet."</p> }
    <ol class="timeline">
      for i, entry in entries.reversed() key i {
        <li>
          <small class="muted">{locale.date(entry.day)}</small>
          <span>{entry.text}</span>
          <ShiftBadges shifts={entry.shifts}/>
        </li>
      }
    </ol>
  </section>
}
