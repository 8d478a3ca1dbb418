// The page's state: the saved register, its undo history, and today's date.
import json
import locale
import storage
import time { Date }
import widgets/toasts
import ./rules/register { Refusal, Register }
import ./rules/timeline { Direction, Timeline }
import ./sample/sample
import ./unreadable

const register_key = "register"

pub var today = local_today()
var history = Timeline(@today)

// Nothing is saved until the first change, so an untouched sample keeps up with the calendar.
live saved = storage.slot(
  register_key,
  sample.alder_mills(@today),
  area: :unsent,
  on.outside_change: @history = Timeline(@today),
)

pub live register = as_of(@saved.value, @today)

pub live coming_hearings =
  @register.hearings.values().filter(it => it.date >= @today).sorted_by(it => it.date)

pub live is_sample = @saved.found is none
pub live is_unreadable = @saved.is_unreadable
pub live has_unreadable_text = @is_unreadable or unreadable.is_set_aside
pub live can_undo = @history.can_undo()
pub live can_redo = @history.can_redo()

fn local_today() -> Date { locale.local_date(Clock.now()) else time.date(Clock.now()) }

// Days end while nothing is being saved, so the saved register may be behind the calendar.
fn as_of(take register: Register, date: Date) -> Register {
  register.end_days(date)
  register
}

// Reads the clock, which brings `register` up to date too.
fn catch_up() -> ignorable Date {
  @today = local_today()
  @today
}

// A page that's left open overnight mustn't go on counting from yesterday.
task follow_the_date {
  loop {
    await sleep(1m)
    catch_up()
  }
}

fn slot() -> unreadable.Slot {
  unreadable.Slot { key: register_key, is_unreadable: @is_unreadable }
}

pub fn download_unreadable_text() { unreadable.download(slot()) }

// If an unreadable text is being kept, this tries a change on a copy of the register to see how
// much room it needs. `try_out` gives none if there would be nothing to save. The result is false
// if the change isn't to be made after all.
fn make_room(try_out: fn(Register, Date) -> Register?) -> Bool {
  if not @has_unreadable_text { return true }

  // A tab can miss another's save, and mustn't take that for the unreadable text.
  @saved.read_again()
  now = catch_up()
  next = try_out(@register, now) else return true
  await unreadable.make_room_for(json.encode(next), slot())
}

// Makes a change as one step for Undo, and says `done`. If it's refused, this says why instead.
// A quiet change is named only when it's undone or redone. It waits only if the clerk has to be
// asked to give up an unreadable register.
pub fn change<R: Owned>(
  done: Str,
  make_change: pure fn(edit Register, Date) -> R fails Refusal,
  is_quiet: Bool = false,
) -> R? {
  may_go_on = await make_room((present, date) => {
    var next = copy present
    _ = make_change(edit next, date) catch _ { return none }
    next
  })

  if not may_go_on { return none }
  now = catch_up()
  before = copy @register
  made = @saved.change(it => {
    // This is the newest saved register, which may be behind the calendar too.
    it.end_days(now)
    make_change(edit it, now)
  }) catch refusal {
    toasts.show(refusal.message, kind: :error)
    return none
  }

  if @saved.value != before { @history.record(before, @saved.value, done, now) }
  if not is_quiet { toasts.show(done, kind: :success) }
  warn_of_new_notices(before, @saved.value, now)
  made
}

pub fn undo_change() { await go(:back, "Undone") }

pub fn redo_change() { await go(:forward, "Redone") }

// What's undone may not be on the screen, so the clerk is always told.
fn go(direction: Direction, verb: Str) {
  may_go_on = await make_room((present, date) => {
    var steps = copy @history
    steps.go(direction, present, date)?.register
  })

  if not may_go_on { return }
  now = catch_up()
  present = copy @register
  next = @history.go(direction, present, now) else return
  toasts.show("{verb}: {next.moved}")
  warn_of_new_notices(present, next.register, now)
  @saved.set(next.register)
}

// A change to a parcel, a hearing or the table can reach cases that aren't on the screen.
fn warn_of_new_notices(before: Register, after: Register, date: Date) {
  var numbers = List<Text>()
  for id, was in before.cases {
    now = after.cases.get(id) else continue
    if before.plan(was, date).owed.is_empty() and not after.plan(now, date).owed.is_empty() {
      numbers.push(now.number(id))
    }
  }

  if numbers.is_empty() { return }
  toasts.show("Notices are now due for {locale.list(numbers)}.", kind: :warning, duration: 10s)
}
