// Filing, booking, amending and deciding a case, and where each leaves it.

test "work for the staff needs no letters and can't take a seat" {
  var register = elm_street()
  id = register.file(site, "Ann", [paint], march(1))
  expect plan_on(register, 1) == (:to_sign, none, [])
  expect register.book(id, march(15), march(1)) fails Refusal.not_eligible
}

test "booking writes once to each owner, even if it's done twice" {
  var register = with_booked_porch()
  register.book(first_case, march(15), march(9))
  expect register.cases[first_case].mailings.size == 1
  letters = register.cases[first_case].mailings[0].letters
  expect letters.map(it => "{it.name}: {it.holdings.join(", ")}")
    == ["Ann: 0 Elm", "Bo: 50 Elm, 100 Elm"]
  expect plan_on(register, 14) == (:waiting, 15, [])
  expect plan_on(register, 15) == (:to_decide, 15, [])
}

test "a hearing that's too soon or full is refused" {
  var register = with_booked_porch()
  id = register.file(site, "Ann", [porch], march(1))
  expect plan_on(register, 1, id: id) == (:first_notices, 25, [ann, bo])
  expect register.book(id, march(5), march(1)) fails Refusal.not_eligible
  expect register.book(id, march(15), march(1)) fails Refusal.not_eligible
  register.change_hearing(hearing_on(15, seats: 2))
  register.book(id, march(15), march(1))
  expect register.change_hearing(hearing_on(15)) fails Refusal.too_few_seats
}

test "a new neighbor is owed a letter, and the date holds only while there's time for it" {
  var register = with_booked_porch()
  _ = register.save_parcel(ParcelId(5), lot(cy, 50))
  expect plan_on(register, 4) == (:fresh_notices, 15, [cy])
  expect plan_on(register, 5) == (:fresh_notices, 25, [ann, cy, bo])
  register.book(first_case, march(15), march(4))
  expect register.cases[first_case].mailings.map(it => it.letters.size) == [2, 1]
  expect plan_on(register, 5) == (:waiting, 15, [])
}

test "stricter work widens the notice, and taking it out again restores the old letters" {
  var register = with_booked_porch()
  register.amend(first_case, [porch, demolition], march(2))
  expect plan_on(register, 2) == (:fresh_notices, 25, [ann, bo, cy])
  register.amend(first_case, [porch], march(3))
  expect plan_on(register, 3) == (:waiting, 15, [])
  expect register.amend(first_case, [porch], march(3)) fails Refusal.unchanged
}

test "a case that's amended twice keeps its filing, and its number from the year before" {
  var register = elm_street()
  filed = Date { year: 2026, month: 12, day: 30 }
  id = register.file(site, "Ann", [paint], filed)
  register.amend(id, [porch], march(1))
  register.amend(id, [demolition], march(2))
  case = register.cases[id]
  expect case.earlier.map(it => (it.date, it.work[0])) == [(filed, paint), (march(1), porch)]
  expect case.filed() == filed and case.number(id) == "HD-2026-001"
}

test "a case gives up its seat when it's amended down to the staff, or withdrawn" {
  var amended = with_booked_porch(), withdrawn = with_booked_porch()
  amended.amend(first_case, [paint], march(2))
  withdrawn.decide(first_case, :withdrawn, "", march(2))
  expect seats_taken(amended.cases, march(15)) == 0 and seats_taken(withdrawn.cases, march(15)) == 0
}

test "a case that's withdrawn and reopened needs its seat again, but no letters" {
  var register = with_booked_porch()
  register.decide(first_case, :withdrawn, "", march(2))
  register.reopen(first_case, march(2))
  expect plan_on(register, 15) == (:unbooked, 15, [])
  expect register.decide(first_case, :approved, "", march(15)) fails Refusal.not_heard
  expect plan_on(register, 16) == (:fresh_notices, none, [ann, bo])

  register.book(register.file(site, "Ann", [porch], march(3)), march(15), march(3))
  expect plan_on(register, 3) == (:fresh_notices, 25, [ann, bo])
}

test "a decision waits for the hearing, and then closes the case" {
  var register = with_booked_porch()
  expect register.decide(first_case, :approved, "", march(14)) fails Refusal.not_heard
  register.decide(first_case, :approved, "", march(15))
  expect register.amend(first_case, [paint], march(15)) fails Refusal.case_closed
  expect register.cancel_hearing(march(15)) fails Refusal.already_used
  register.reopen(first_case, march(16))
  expect plan_on(register, 16) == (:to_decide, 15, [])
}

test "work that's added after the hearing can't be approved on the strength of it" {
  var register = with_booked_porch()
  register.amend(first_case, [porch, paint], march(16))
  expect register.decide(first_case, :approved, "", march(16)) fails Refusal.not_heard
  expect plan_on(register, 16) == (:fresh_notices, none, [ann, bo])
}

test "work that's put back after the hearing has to be heard, though the letters announced it" {
  var register = with_dropped_paint()
  register.amend(first_case, [porch, paint], march(16))
  expect register.decide(first_case, :approved, "", march(16)) fails Refusal.not_heard
  register.add_hearing(hearing_on(30))
  expect plan_on(register, 16) == (:fresh_notices, 30, [ann, bo])
}

test "work that's put back by the day of the hearing is heard, even if it's dropped again" {
  var register = with_dropped_paint()
  register.amend(first_case, [porch, paint], march(15))
  expect plan_on(register, 15) == (:to_decide, 15, [])
  register.amend(first_case, [porch], march(16))
  expect plan_on(register, 16) == (:to_decide, 15, [])
  register.amend(first_case, [paint, porch], march(17))
  expect plan_on(register, 17) == (:to_decide, 15, [])
}

test "canceling a hearing sends its cases to the next one, with fresh letters" {
  var register = with_booked_porch()
  register.cancel_hearing(march(15))
  expect plan_on(register, 2) == (:fresh_notices, 25, [ann, bo])
}

test "a case for the full committee moves if its hearing becomes a regular session" {
  var register = elm_street()
  register.book(register.file(site, "Ann", [demolition], march(1)), march(25), march(1))
  register.change_hearing(Hearing { ..hearing_on(25), is_full_committee: false })
  expect plan_on(register, 2) == (:fresh_notices, none, [ann, bo, cy])
  expect register.decide(first_case, :approved, "", march(25)) fails Refusal.not_heard
}
