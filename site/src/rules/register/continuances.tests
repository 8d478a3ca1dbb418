// Carrying a hearing over to a later session.

// The porch was heard on March 15, and continued that day to the 25th.
fn with_continued_porch() -> Register {
  var register = with_booked_porch()
  register.add_hearing(hearing_on(31))
  register.continue_hearing(first_case, march(25), "", march(15))
  register
}

test "only a case that's ready to be decided can be continued" {
  var register = with_booked_porch()
  expect register.continue_hearing(first_case, march(25), "", march(14)) fails Refusal.none_held
  sell_next_door(edit register)
  expect register.continue_hearing(first_case, march(25), "", march(15)) fails Refusal.none_held
  register.decide(first_case, :withdrawn, "", march(15))
  expect register.continue_hearing(first_case, march(25), "", march(15)) fails Refusal.case_closed
}

fn bars_on(register: Register, day: Int, days: [Int]) -> List<Obstacle?> {
  case = register.cases[first_case]
  days.map(it => register.bar_to_continuing(case, register.hearings[march(it)], march(day)))
}

test "a hearing goes on only at a later session, with a seat, within the limit from the first" {
  var register = with_booked_porch()
  for day in [16, 17, 26] { register.add_hearing(hearing_on(day)) }

  register.book(register.file(site, "Ann", [porch], march(1)), march(17), march(1))
  register.longest_continuance = 10
  expect bars_on(register, 15, [5, 15, 16, 17, 25, 26])
    == [:past, :not_later, none, :no_room, none, :beyond_limit]
  for day in [5, 15, 17, 18, 26] {
    expect register.continue_hearing(
      first_case,
      march(day),
      "",
      march(15),
    ) fails Refusal.not_eligible
  }

  register.continue_hearing(first_case, march(16), "", march(16))
  expect plan_on(register, 16) == (:to_decide, 16, [])
  expect bars_on(register, 16, [25, 26]) == [none, :beyond_limit]
}

test "a continued case needs no letters, and is decided only from its new session on" {
  var register = with_continued_porch()
  sell_next_door(edit register)
  _ = register.save_parcel(site, Parcel { ..lot(ann, 0), address: "2 Oak" })
  set_notice(edit register, 200, 30)
  register.change_hearing(Hearing { ..hearing_on(15), venue: "Library" })
  register.longest_continuance = 1
  expect plan_on(register, 24) == (:waiting, 25, [])
  expect register.decide(first_case, :approved, "", march(24)) fails Refusal.not_heard
  expect plan_on(register, 25) == (:to_decide, 25, [])
  register.end_days(march(26))
  register.change_hearing(Hearing { ..hearing_on(25), venue: "Library" })
  register.decide(first_case, :approved, "", march(26))
}

test "a continued case keeps its earlier seat, and that session stays, whatever happens later" {
  var register = with_continued_porch()
  register.decide(first_case, :withdrawn, "", march(15))
  expect [15, 25].map(day => seats_taken(register.cases, march(day))) == [1, 0]
  expect register.cancel_hearing(march(15)) fails Refusal.continued_from
}

test "a continuance that has ended leaves no letter standing, even for that day's session" {
  var register = with_continued_porch()
  match each(0..3) {
    0 => register.cancel_hearing(march(25))
    1 => {
      register.decide(first_case, :withdrawn, "", march(15))
      register.reopen(first_case, march(15))
    }
    else => {
      register.amend(first_case, [paint], march(15))
      register.amend(first_case, [porch], march(15))
    }
  }

  expect plan_on(register, 15) == (:fresh_notices, 31, [ann, bo])
  expect register.book(first_case, march(15), march(15)) fails Refusal.not_eligible
  register.book(first_case, march(31), march(15))
  expect register.cases[first_case].mailings.map(it => it.letters.size) == [2, 2]
  expect plan_on(register, 15) == (:waiting, 31, []) and register.cases[first_case].chain() == []
}

test "work has to have been heard at the session that the case was last continued from" {
  var register = elm_street()
  register.add_hearing(hearing_on(31))
  register.book(register.file(site, "Ann", [porch, paint], march(1)), march(15), march(1))
  register.end_days(march(16))
  register.amend(first_case, [porch], march(16))
  register.continue_hearing(first_case, march(25), "", march(16))
  register.amend(first_case, [porch, paint], march(17))
  expect plan_on(register, 17) == (:waiting, 25, [])

  register.amend(first_case, [porch], march(25))
  register.continue_hearing(first_case, march(31), "", march(25))
  register.amend(first_case, [porch, paint], march(25))
  expect plan_on(register, 25) == (:fresh_notices, none, [ann, bo])
}

test "a continued case can't be decided while any of its sessions is marked as a regular one" {
  var register = elm_street()
  for day in [26, 27] { register.add_hearing(hearing_on(day)) }

  register.book(register.file(site, "Ann", [demolition], march(1)), march(25), march(1))
  for day in [25, 26] {
    register.continue_hearing(first_case, march(day + 1), "", march(day))
  }

  (marked, today) = (each(25..=27), each(27, 28))
  register.end_days(march(today))
  register.change_hearing(Hearing { ..hearing_on(marked), is_full_committee: false })
  expect plan_on(register, today) == (:fresh_notices, none, [ann, bo, cy])
  register.change_hearing(hearing_on(marked))
  expect plan_on(register, today) == (:to_decide, 27, [])
}
