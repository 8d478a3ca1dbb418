// Recording letters on the terms that the clerk was shown.

test "an offer lapses with its hearing's details, and not with a midnight or an owner's address" {
  var register = with_booked_porch()
  for day in [30, 31] { register.add_hearing(hearing_on(day)) }

  (case, hearing) = (register.cases[first_case], hearing_on(31))
  offer = Offer { id: first_case, case, hearing, owed: [bo, ann] }
  register.end_days(march(16))
  _ = register.save_owner(bo, Owner { name: "Bo", address: "Box 2" })
  register.change_hearing(hearing_on(30, seats: 2))
  for changed in [
    Hearing { ..hearing, venue: "Library" },
    Hearing { ..hearing, seats: 2 },
    Hearing { ..hearing, is_full_committee: false },
  ] {
    register.change_hearing(changed)
    expect offer.accept(edit register, march(16)) fails Refusal.offer_changed
  }

  register.change_hearing(hearing)
  offer.accept(edit register, march(16))
  expect plan_on(register, 16) == (:waiting, 31, [])
}

test "an offer to write again lapses with the case or the letter, and not with another's address" {
  var register = with_booked_porch()
  letter = copy register.replacement(first_case, bo, march(2)).letters[0]
  offer = LetterOffer { id: first_case, case: register.cases[first_case], letter }
  _ = register.save_owner(bo, Owner { name: "Bo", address: "Box 2" })
  expect offer.accept(edit register, march(2)) fails Refusal.letter_changed
  _ = register.save_owner(bo, Owner { name: "Bo", address: "Box 1" })
  _ = register.save_owner(ann, Owner { name: "Ann", address: "Box 2" })
  offer.accept(edit register, march(3))
  expect register.cases[first_case].mailings[1].letters == [letter]
  expect offer.accept(edit register, march(3)) fails Refusal.letter_changed
}
