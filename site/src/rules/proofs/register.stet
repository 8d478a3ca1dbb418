// Why a case's Request can be asked in place of the records that it was made from.
part of register

proof fn request_agrees(register: Register, case: Case, request: Request, hearing: Hearing) {
  require is_request_of(register, case, request) and register.parcels.has(case.parcel)
  claim neighbors_have_notice(register, case, hearing)
    == every owner in request.owners { hearings.is_told(request, owner, hearing) }

  claim if request.owed(hearing) returns owed {
    owed.is_empty() == neighbors_have_notice(register, case, hearing)
  }
}

// A new mailing comes after any continuance, so its letters count.
proof fn live_mailings_follow(was: Case, now: Case, mailing: Mailing) {
  require was.spent_mailings() <= was.mailings.size and now.continuances == was.continuances
  require now.mailings
    == if mailing.letters.is_empty() { was.mailings } else { was.mailings + [mailing] }
  claim every owner: OwnerId {
    notices.latest_to(owner, mailings_that_count(now))
      == if mailing.goes_to(owner) {
        some(mailing)
      } else {
        notices.latest_to(owner, mailings_that_count(was))
      }
  }
}

proof fn slot_agrees(
  register: Register,
  case: Case,
  request: Request,
  hearing: Hearing,
  today: Date,
) {
  require is_request_of(register, case, request) and register.parcels.has(case.parcel)
  require register.hearings.get(hearing.date) == hearing
  claim if register.slot(case, hearing) returns slot {
    hearings.can_take(slot, request, today) == is_eligible(register, case, hearing, today)
  }

  request_agrees(register, case, request, hearing)
}
