// Booking on the terms that the clerk was shown.

test "an offer lapses with its hearing's details, and not with a midnight or an owner's address" {
  var register = with_booked_porch()
  for day in [30, 31] { register.add_hearing(hearing_on(day)) }

  (case, hearing) = (register.cases[first_case], hearing_on(31))
  offer = Offer { id: first_case, case, hearing, owed: [bo, ann] }
  register.end_days(march(16))
  _ = register.save_owner(bo, Owner { name: "Bo", address: "Box 2" })
  register.change_hearing(hearing_on(30, seats: 2))
  for changed in [
    Hearing { ..hearing, venue: "Library" },
    Hearing { ..hearing, seats: 2 },
    Hearing { ..hearing, is_full_committee: false },
  ] {
    register.change_hearing(changed)
    expect offer.accept(edit register, march(16)) fails Refusal.offer_changed
  }

  register.change_hearing(hearing)
  offer.accept(edit register, march(16))
  expect plan_on(register, 16) == (:waiting, 31, [])
}
