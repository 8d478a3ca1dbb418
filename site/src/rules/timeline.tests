// What Undo and Redo do to ids, and to how a hearing's day ended.
import ./parcels { Owner, ParcelId }
import ./register {
  Stage, ann, bo, cy, elm_street, first_case, kind, lot, march, paint, plan_on, porch,
  sell_next_door, site, with_booked_porch, with_dropped_paint, with_heard_porch,
}

type Entry = row | owner | parcel | go(Direction)

test "however Undo and Redo are mixed with new records, no id is given twice" (
  entries: List<Entry>,
) {
  var register = elm_street(), history = Timeline(march(1)), given = List<Int>()
  for at, entry in entries {
    before = copy register
    id = match entry {
      :row => Int(register.save_kind(none, kind(:staff, :staff)))
      :owner => Int(register.save_owner(none, Owner { name: "Owner {at}", address: "Box 1" }))
      :parcel => Int(register.save_parcel(none, lot(ann, 300)))
      :go(direction) => {
        if history.go(direction, before, march(1)) is some(next) { register = next.register }
        continue
      }
    }

    expect not given.has(id)
    given.push(id)
    history.record(before, register, "", march(1))
  }
}

// Goes from `present` on that day of March, to a step that has to be there.
fn arrive(edit history: Timeline, direction: Direction, present: Register, day: Int) -> Register {
  history.go(direction, present, march(day))?.register else panic("there's a step that way")
}

// `earlier` is changed to `later` on the 15th. This is the case's stage after an Undo on the 16th.
fn stage_after_undo(earlier: Register, take later: Register) -> Stage {
  var history = Timeline(march(15))
  history.record(earlier, later, "", march(15))
  later.end_days(march(16))
  plan_on(arrive(edit history, :back, later, 16), 16).0
}

// `earlier` is changed to `later` on the day `undone`, and that's undone at once. This is what Redo
// brings back on the day `redone`.
fn after_redo(earlier: Register, later: Register, undone: Int, redone: Int) -> Register {
  var history = Timeline(march(undone))
  history.record(earlier, later, "", march(undone))
  var present = arrive(edit history, :back, later, undone)
  present.end_days(march(redone))
  arrive(edit history, :forward, present, redone)
}

fn stage_after_redo(earlier: Register, later: Register) -> Stage {
  plan_on(after_redo(earlier, later, undone: 15, redone: 16), 16).0
}

test "Undo can't bring back work that was dropped before the hearing as if it had been heard" {
  var register = elm_street()
  register.book(register.file(site, "Ann", [porch, paint], march(1)), march(15), march(1))
  expect stage_after_undo(register, register) == :to_decide
  expect stage_after_undo(register, with_dropped_paint()) == :fresh_notices
}

test "a case wasn't heard if Undo takes back a letter that it needed" {
  var sold = with_booked_porch()
  sell_next_door(edit sold)
  var mailed = copy sold
  mailed.book(first_case, march(15), march(2))
  expect stage_after_undo(mailed, mailed) == :to_decide
  expect stage_after_undo(sold, mailed) == :fresh_notices
}

test "after the day, Redo of a letter that was sent again leaves the case heard, and Undo doesn't" {
  var resent = with_booked_porch()
  resent.send_again(first_case, bo, march(2))
  expect stage_after_redo(with_booked_porch(), resent) == :to_decide
  expect stage_after_undo(with_booked_porch(), resent) == :fresh_notices
}

test "Redo of a letter that was sent again doesn't make good a hearing that lacked notice" {
  var sold = with_booked_porch()
  sell_next_door(edit sold)
  var resent = copy sold
  resent.book(first_case, march(15), march(2))
  resent.send_again(first_case, cy, march(3))
  expect stage_after_redo(sold, resent) == :fresh_notices
}

test "Undo takes back a continuance, and leaves what was heard on that day" {
  var earlier = elm_street()
  earlier.book(earlier.file(site, "Ann", [porch, paint], march(1)), march(15), march(1))
  var dropped = with_dropped_paint()
  var continued = copy dropped
  continued.continue_hearing(first_case, march(25), "", march(15))
  sell_next_door(edit continued)
  expect stage_after_undo(dropped, continued) == :to_decide
  expect stage_after_undo(earlier, continued) == :fresh_notices
}

test "Redo doesn't make a case heard at a session that ended while it wasn't continued there" {
  var continued = with_heard_porch()
  continued.continue_hearing(first_case, march(25), "", march(16))
  register = after_redo(with_heard_porch(), continued, undone: 16, redone: 26)
  expect plan_on(register, 26) == (:fresh_notices, none, [ann, bo])
}

test "a register that Undo brings back in place of some other goes by its own records" {
  var other = elm_street()
  if each(true, false) { _ = other.file(ParcelId(5), "Bo", [porch], march(1)) }
  expect stage_after_undo(with_booked_porch(), other) == :to_decide
}

test "a case that was away when its day ended goes by how it stood when it went" {
  var sold = with_booked_porch(), history = Timeline(march(15))
  sell_next_door(edit sold)
  history.record(with_booked_porch(), sold, "", march(15))

  // It's replaced, and the next day a backup from before the sale is restored.
  var register = with_heard_porch()
  history.record(sold, elm_street(), "", march(15))
  history.record(elm_street(), register, "", march(16))
  for _ in ["the backup", "the replacement", "the sale"] {
    register = arrive(edit history, :back, register, 16)
  }

  expect register.cases[first_case].day_end == :unheard
}

test "a case whose filing and booking are redone after the day wasn't heard" {
  var filed = elm_street(), register = with_booked_porch(), history = Timeline(march(1))
  _ = filed.file(site, "Ann", [porch], march(1))
  history.record(elm_street(), filed, "", march(1))
  history.record(filed, register, "", march(1))
  for (direction, day) in [(Direction.back, 1), (:back, 1), (:forward, 16), (:forward, 16)] {
    register = arrive(edit history, direction, register, day)
  }

  expect register.cases[first_case].day_end == :unheard
}
