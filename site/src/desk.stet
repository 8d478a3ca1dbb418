// The page's state: the saved register, its undo history, and today's date.
import locale
import storage
import time { Date }
import extra/undo
import widgets/toasts
import ./rules/register { Refusal, Register }
import ./sample/sample

pub var today = local_today()
var history = undo.History<Register>.new(max_steps: 50)

// Nothing is saved until the first change, so an untouched sample keeps up with the calendar.
live saved = storage.slot(
  "register",
  sample.alder_mills(@today),
  area: :unsent,
  on.outside_change: @history.clear(),
)

pub live register = @saved.value
pub live is_sample = @saved.found is none
pub live is_unreadable = @saved.is_unreadable
pub live can_undo = @history.can_undo()
pub live can_redo = @history.can_redo()

fn local_today() -> Date { locale.local_date(Clock.now()) else time.date(Clock.now()) }

// A page that's left open overnight mustn't go on counting from yesterday.
task follow_the_date {
  loop {
    await sleep(1m)
    @today = local_today()
  }
}

// Makes a change as one step for Undo, and says `done`. If it's refused, this says why instead.
pub fn change<R: Owned>(
  done: Str,
  make_change: pure fn(edit Register, Date) -> R fails Refusal,
) -> R? {
  now = local_today()
  @today = now
  before = copy @saved.value
  made = @saved.change(it => make_change(edit it, now)) catch refusal {
    toasts.show(refusal.message, kind: :error)
    return none
  }

  if @saved.value != before { @history.record(before) }
  if not done.is_empty() { toasts.show(done, kind: :success) }
  warn_of_new_notices(before, @saved.value, now)
  made
}

// A dialog holds a record as it was when it opened, so saving it could reverse a later change.
pub fn refuse_if_changed<T: Equal>(opened: T, now: T) {
  if opened != now { fail Refusal.changed }
}

pub fn undo_change() {
  var restored = copy @saved.value
  if @history.undo(edit restored) { @saved.set(restored) }
}

pub fn redo_change() {
  var restored = copy @saved.value
  if @history.redo(edit restored) { @saved.set(restored) }
}

// A change to a parcel, a hearing or the table can reach cases that aren't on the screen.
fn warn_of_new_notices(before: Register, after: Register, date: Date) {
  var numbers = List<Text>()
  for id, was in before.cases {
    now = after.cases.get(id) else continue
    if before.plan(was, date).owed.is_empty() and not after.plan(now, date).owed.is_empty() {
      numbers.push(now.number(id))
    }
  }

  if numbers.is_empty() { return }
  toasts.show("Notices are now due for {locale.list(numbers)}.", kind: :warning, duration: 10s)
}
