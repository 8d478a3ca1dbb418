// Whether a case was heard, and that later changes leave that as it was.

test "no later owner, address, range, period or place takes a hearing away" {
  var register = with_heard_porch()
  sell_next_door(edit register)
  _ = register.save_parcel(site, Parcel { ..lot(ann, 0), address: "2 Oak" })
  set_notice(edit register, 200, 30)
  register.change_hearing(Hearing { ..hearing_on(15), venue: "Library" })
  register.end_days(march(17))
  expect plan_on(register, 17) == (:to_decide, 15, [])
  register.decide(first_case, :denied, "", march(17))
  register.reopen(first_case, march(17))
  expect plan_on(register, 17) == (:to_decide, 15, [])
}

test "a hearing that lacked notice, or wasn't needed on its day, isn't made good later" {
  var register = with_booked_porch()
  match each(0..3) {
    0 => set_notice(edit register, 100, 14)
    1 => sell_next_door(edit register)
    else => { _ = register.save_kind(porch.kind, kind(:staff, :staff)) }
  }

  register.end_days(march(16))
  set_notice(edit register, 100, 10)
  _ = register.save_parcel(ParcelId(5), lot(bo, 50))
  _ = register.save_kind(porch.kind, kind(:staff, :hearing))
  register.end_days(march(16))
  expect register.decide(first_case, :approved, "", march(16)) fails Refusal.not_heard
  expect plan_on(register, 16) == (:fresh_notices, none, [ann, bo])
}

test "a case that's closed on the day goes by how it stood then, unless it's reopened that day" {
  var register = with_booked_porch()
  register.decide(first_case, :approved, "", march(15))
  register.end_days(march(15))
  sell_next_door(edit register)
  reopened = each(15, 16)
  register.end_days(march(reopened))
  register.reopen(first_case, march(reopened))
  register.end_days(march(16))
  expect plan_on(register, 16).0 == if reopened == 16 { :to_decide } else { :fresh_notices }
}

test "a heard case needs another hearing, with today's owners, only while it has outgrown it" {
  var register = with_heard_porch()
  sell_next_door(edit register)
  _ = register.save_kind(porch.kind, kind(:full, :full))
  expect plan_on(register, 16) == (:fresh_notices, none, [ann, cy, bo])
  expect register.decide(first_case, :approved, "", march(16)) fails Refusal.not_heard
  _ = register.save_kind(porch.kind, kind(:staff, :hearing))
  register.amend(first_case, [porch, porch], march(16))
  expect plan_on(register, 16) == (:fresh_notices, 31, [ann, cy, bo])
  register.amend(first_case, [porch], march(16))
  expect plan_on(register, 16) == (:to_decide, 15, [])
}

test "the full committee's case can't be decided while its session is marked as a regular one" {
  var register = elm_street()
  register.book(register.file(site, "Ann", [demolition], march(1)), march(25), march(1))
  register.end_days(march(26))
  register.change_hearing(Hearing { ..hearing_on(25), is_full_committee: false })
  expect register.decide(first_case, :approved, "", march(26)) fails Refusal.not_heard
  register.change_hearing(hearing_on(25))
  expect plan_on(register, 26) == (:to_decide, 25, [])
}

test "a heard case that's closed while it has outgrown its hearing was still heard" {
  var register = with_heard_porch()
  register.amend(first_case, [porch, paint], march(16))
  register.decide(first_case, :withdrawn, "", march(16))
  register.reopen(first_case, march(16))
  register.amend(first_case, [porch], march(16))
  expect plan_on(register, 16) == (:to_decide, 15, [])
}

test "a hearing that's called off, or left for the staff, no longer counts" {
  var register = with_heard_porch()
  if each(true, false) {
    register.cancel_hearing(march(15))
    register.add_hearing(hearing_on(15))
  } else {
    register.amend(first_case, [paint], march(16))
    register.amend(first_case, [porch], march(16))
  }

  expect plan_on(register, 16) == (:fresh_notices, 31, [ann, bo])
}

test "booking a heard case again writes to today's owners, and is judged afresh" {
  var register = with_heard_porch()
  _ = register.save_parcel(ParcelId(7), lot(cy, 150))
  register.book(first_case, march(31), march(16))
  expect register.cases[first_case].mailings.map(it => it.letters.size) == [2, 3]
  expect plan_on(register, 16) == (:waiting, 31, [])
  set_notice(edit register, 100, 20)
  april = Date { year: 2027, month: 4, day: 1 }
  register.end_days(april)
  expect register.decide(first_case, :approved, "", april) fails Refusal.not_heard
}
