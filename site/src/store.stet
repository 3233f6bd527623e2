// The register as this browser has saved it. rules/two_tabs.stet explains the checks on other tabs.
import locale
import storage
import time
import extra/undo
import widgets/toasts
import ./rules/changes { Change }
import ./rules/history { Entry }
import ./rules/loading { read_register }
import ./rules/refusal { Refusal }
import ./rules/register { Register }
import ./rules/survey { Survey, survey_of }
import ./rules/two_tabs { apply_since, check_unchanged }
import ./sample/sample { sample_register }

const storage_key = "register"

pub const first_register = sample_register()

// The area `:unsent` is the one that outlasts a crash of the browser.
live saved = storage.slot(
  storage_key,
  first_register,
  from_text: read_register,
  area: :unsent,
  shows_notice: false,
  on.outside_change: @steps.clear(),
)

// Before the slot saves over text that it can't read, it copies that to this key.
live set_aside = storage.slot<Text>("{storage_key}.unread", "", from_text: as_it_is, area: :unsent)

fn as_it_is(text: Str) -> Text? { text }

// A state of the register, with the words for the change that led to it.
data Step { register: Register, label: Text }

// Another tab's change clears these, since Undo would otherwise erase it.
var steps = undo.History<Step>.new(max_steps: 50)
var last_label = ""

pub live can_undo = @steps.can_undo()
pub live can_redo = @steps.can_redo()

pub live register = @saved.value
pub live is_unreadable = @saved.is_unreadable
pub live unread_text = @set_aside.found
pub live has_save_failed = @saved.has_failed

pub live customers = in_order(@register.customers.values(), it => it.name)
pub live sites = in_order(@register.sites.values(), it => it.name)
pub live site_names = @register.site_names()
pub live machines = in_order(@register.machines.values(), it => it.name)
pub live models = in_order(@register.models.values(), it => it.code)
pub live types = in_order(@register.types.values(), it => it.code)
pub live kits = in_order(@register.kits.values(), it => it.number)
pub live parts = in_order(@register.parts.values(), it => it.number)
pub live surveys = @machines.map(machine => survey_of(@register, machine))

fn in_order<T: Copy + Owned>(take items: List<T>, text_of: fn(T) -> Text) -> List<T> {
  locale.sort_by(edit items, text_of)
  items
}

pub fn saved_text() -> Text { Storage.get(:unsent, storage_key) else "" }

pub fn today() -> time.Date {
  locale.local_date(Clock.now()) else panic("the device has no date")
}

// Today, for a screen to show. A page may be left open overnight.
pub var date = today()

task follow_the_date {
  loop {
    await sleep(1m)
    @date = today()
  }
}

// A tab that's frozen doesn't hear of another's saves.
pub fn catch_up() { @saved.read_again() }

// Every id, preview and Undo step comes from the register that this tab shows. So if another has
// been saved meanwhile, this refuses, and shows that one.
pub fn write(next: Register) {
  shown = copy @register
  @saved.change(current => {
    check_unchanged(shown, current)
    current = copy next
  }) catch refusal {
    catch_up()
    @steps.clear()
    fail refusal
  }
}

// Saves a change, or fails with a Refusal. `seen` is the register as it was when the change was
// begun, and `label` says what was done, as in "Swap recorded".
pub fn commit(seen: Register, change: Change, label: Str, day: time.Date) {
  outcome = apply_since(seen, @register, change, day)
  write_step(outcome.register, label)
  announce("{label}.{effects_of(outcome.entries)}")
}

// The first entry is for the machine that was worked on.
fn effects_of(entries: [Entry]) -> Text {
  entry = entries.first() else return ""
  entry.shifts.map(shift => " {shift.label()}.").join("")
}

pub fn replace_all(seen: Register, replacement: Register, label: Str) {
  check_unchanged(seen, @register) catch refusal { return report(refusal) }
  write_step(replacement, label) catch refusal { return report(refusal) }
  announce("{label}.")
}

fn write_step(next: Register, label: Str) {
  before = Step { register: @register, label: @last_label }
  write(next)
  @steps.record(before)
  @last_label = label
}

pub fn undo_change() {
  var step = Step { register: @register, label: @last_label }
  if @steps.undo(edit step) { go_to(step, "Undone: {@last_label}.") }
}

pub fn redo_change() {
  var step = Step { register: @register, label: @last_label }
  if @steps.redo(edit step) { go_to(step, "Redone: {step.label}.") }
}

fn go_to(step: Step, news: Str) {
  write(step.register) catch refusal { return report(refusal) }
  @last_label = step.label
  announce(news)
}

// The warning at the top of the page may be scrolled out of sight, so the toast has to say it too.
fn announce(news: Str) {
  if @has_save_failed {
    toasts.show("Not saved in this browser: {news}", kind: :error, duration: 20s)
  } else {
    toasts.show(news, kind: :success)
  }
}

pub fn report(refusal: Refusal) { toasts.show(refusal.message(), kind: :error) }
