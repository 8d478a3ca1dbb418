// Sending one owner's letter again.

test "a letter is sent again to one owner as they now are, and the first stays as it was sent" {
  var register = with_dropped_paint()
  first = copy register.cases[first_case].mailings[0]
  _ = register.save_owner(bo, Owner { name: "Bo Lund", address: "Box 2" })
  register.send_again(first_case, bo, march(3))
  letter = Letter { owner: bo, name: "Bo Lund", address: "Box 2", holdings: ["50 Elm", "100 Elm"] }
  notice = Notice { ..first.notice, work: [porch] }
  expect register.cases[first_case].mailings
    == [first, Mailing { ..first, sent: march(3), notice, letters: [letter], is_resent: true }]
  expect plan_on(register, 3) == (:waiting, 15, [])
}

test "the letter that was replaced no longer counts, for dropped work or a longer period" {
  var register = with_dropped_paint()
  register.send_again(first_case, bo, march(4))
  if each(true, false) {
    register.amend(first_case, [porch, paint], march(4))
    expect plan_on(register, 4) == (:fresh_notices, 15, [bo])
  } else {
    set_notice(edit register, 100, 11)
    expect plan_on(register, 4) == (:fresh_notices, 25, [ann, bo])
  }
}

test "a letter is sent again only while it would leave the full period" {
  var register = with_booked_porch()
  register.send_again(first_case, ann, march(4))
  for day in [5, 14] {
    expect register.send_again(first_case, bo, march(day)) fails Refusal.too_late
  }

  expect register.send_again(first_case, bo, march(15)) fails Refusal.not_waiting
  register.decide(first_case, :approved, "", march(15))
  expect register.send_again(first_case, bo, march(15)) fails Refusal.case_closed
}

test "only an owner on the list of a case that's waiting on its letters is written to again" {
  var register = with_booked_porch()
  expect register.send_again(first_case, cy, march(2)) fails Refusal.not_on_list
  expect register.send_again(CaseId(9), bo, march(2)) fails Refusal.missing
  sell_next_door(edit register)
  expect register.send_again(first_case, bo, march(2)) fails Refusal.not_waiting
  register.book(first_case, march(15), march(2))
  _ = register.save_parcel(ParcelId(6), lot(cy, 100))
  expect register.send_again(first_case, bo, march(2)) fails Refusal.not_on_list
}

test "a continued case has no letter to send again, even if older ones announced that session" {
  var register = elm_street()
  register.add_hearing(hearing_on(31))
  register.book(register.file(site, "Ann", [porch], march(1)), march(31), march(1))
  register.book(first_case, march(15), march(1))
  register.continue_hearing(first_case, march(31), "", march(15))
  expect register.send_again(first_case, bo, march(15)) fails Refusal.not_waiting
}
