// The page's state: the saved register, its undo history, and today's date.
import locale
import storage
import time { Date }
import widgets/toasts
import ./rules/register { Refusal, Register }
import ./rules/timeline { Direction, Timeline }
import ./sample/sample
import ./unreadable

pub const register_key = "register"

pub var today = local_today()
var history = Timeline(@today)

// Nothing is saved until the first change, so an untouched sample keeps up with the calendar.
live saved = storage.slot(
  register_key,
  sample.alder_mills(@today),
  area: :unsent,
  on.outside_change: @history = Timeline(@today),
)

pub live register = as_of(@saved.value, @today)

pub live coming_hearings =
  @register.hearings.values().filter(it => it.date >= @today).sorted_by(it => it.date)

pub live is_sample = @saved.found is none
pub live is_unreadable = @saved.is_unreadable
pub live can_undo = @history.can_undo()
pub live can_redo = @history.can_redo()

fn local_today() -> Date { locale.local_date(Clock.now()) else time.date(Clock.now()) }

// Days end while nothing is being saved, so the saved register may be behind the calendar.
fn as_of(take register: Register, date: Date) -> Register {
  register.end_days(date)
  register
}

// A page that's left open overnight mustn't go on counting from yesterday.
task follow_the_date {
  loop {
    await sleep(1m)
    @today = local_today()
  }
}

// Makes a change as one step for Undo, and says `done`. If it's refused, this says why instead.
// A quiet change is named only when it's undone or redone. It waits only if the clerk has to be
// asked to give up an unreadable register.
pub fn change<R: Owned>(
  done: Str,
  make_change: pure fn(edit Register, Date) -> R fails Refusal,
  is_quiet: Bool = false,
) -> R? {
  if unreadable.is_kept and after_change(make_change) is some(next) {
    if not await unreadable.make_room_for(next) { return none }
  }

  now = local_today()
  @today = now
  before = copy @register
  made = @saved.change(it => {
    it.end_days(now)
    make_change(edit it, now)
  }) catch refusal {
    toasts.show(refusal.message, kind: :error)
    return none
  }

  if @saved.value != before { @history.record(before, @saved.value, done, now) }
  if not is_quiet { toasts.show(done, kind: :success) }
  warn_of_new_notices(before, @saved.value, now)
  made
}

// The register as that change would leave it, or none if it would be refused.
fn after_change<R: Owned>(
  make_change: pure fn(edit Register, Date) -> R fails Refusal,
) -> Register? {
  // A tab can miss another's save, and mustn't take that for the unreadable text.
  @saved.read_again()
  now = local_today()
  var next = as_of(@saved.value, now)
  _ = make_change(edit next, now) catch _ { return none }
  next
}

pub fn undo_change() { await go(:back, "Undone") }

pub fn redo_change() { await go(:forward, "Redone") }

// What's undone may not be on the screen, so the clerk is always told.
fn go(direction: Direction, verb: Str) {
  if unreadable.is_kept and after_step(direction) is some(arrived) {
    if not await unreadable.make_room_for(arrived) { return }
  }

  @today = local_today()
  present = copy @register
  next = @history.go(direction, present, @today) else return
  toasts.show("{verb}: {next.moved}")
  warn_of_new_notices(present, next.register, @today)
  @saved.set(next.register)
}

// The register that Undo or Redo would bring back.
fn after_step(direction: Direction) -> Register? {
  @saved.read_again()
  var steps = copy @history
  steps.go(direction, as_of(@saved.value, local_today()), local_today())?.register
}

// A change to a parcel, a hearing or the table can reach cases that aren't on the screen.
fn warn_of_new_notices(before: Register, after: Register, date: Date) {
  var numbers = List<Text>()
  for id, was in before.cases {
    now = after.cases.get(id) else continue
    if before.plan(was, date).owed.is_empty() and not after.plan(now, date).owed.is_empty() {
      numbers.push(now.number(id))
    }
  }

  if numbers.is_empty() { return }
  toasts.show("Notices are now due for {locale.list(numbers)}.", kind: :warning, duration: 10s)
}
