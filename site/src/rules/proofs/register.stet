// Why a case's Request or Plan can be asked in place of the records that it was made from.
part of register

proof fn request_agrees(register: Register, case: Case, request: Request, hearing: Hearing) {
  require is_request_of(register, case, request) and register.parcels.has(case.parcel)
  claim neighbors_have_notice(register, case, hearing)
    == every owner in request.owners { hearings.is_told(request, owner, hearing) }

  claim if request.owed(hearing) returns owed {
    owed.is_empty() == neighbors_have_notice(register, case, hearing)
  }
}

// A new mailing comes after any continuance, so its letters count.
proof fn live_mailings_follow(was: Case, now: Case, mailing: Mailing) {
  require was.spent_mailings() <= was.mailings.size and now.continuances == was.continuances
  require now.mailings
    == if mailing.letters.is_empty() { was.mailings } else { was.mailings + [mailing] }
  claim every owner: OwnerId {
    notices.latest_to(owner, mailings_that_count(now))
      == if mailing.goes_to(owner) {
        some(mailing)
      } else {
        notices.latest_to(owner, mailings_that_count(was))
      }
  }
}

// A true and timely mailing leaves everyone with notice, if it goes to all who had none.
proof fn mailing_completes_notice(
  before: Register,
  after: Register,
  was: Case,
  now: Case,
  hearing: Hearing,
  mailing: Mailing,
) {
  require identical(after.parcels, before.parcels) and identical(after.kinds, before.kinds)
  require identical(after.notice_rules, before.notice_rules)
  require now.parcel == was.parcel and identical(now.current, was.current)
  require was.spent_mailings() <= was.mailings.size and now.continuances == was.continuances
  require now.mailings
    == if mailing.letters.is_empty() { was.mailings } else { was.mailings + [mailing] }
  require is_true_mailing(before, was, hearing, mailing)
  require mailing.letters.is_empty()
    or hearing.date.day_number() - mailing.sent.day_number() > due_rule(before, was).days
  require every owner: OwnerId {
    if owns_land_in_range(before, was, owner) {
      mailing.goes_to(owner) or was_told(before, was, owner, hearing)
    }
  }

  claim neighbors_have_notice(after, now, hearing)

  live_mailings_follow(was, now, mailing)
  prove every owner: OwnerId {
    if owns_land_in_range(before, was, owner) { was_told(after, now, owner, hearing) }
  }
}

proof fn slot_agrees(
  register: Register,
  case: Case,
  request: Request,
  hearing: Hearing,
  today: Date,
) {
  require is_request_of(register, case, request) and register.parcels.has(case.parcel)
  require register.hearings.get(hearing.date) == hearing
  claim if register.slot(case, hearing) returns slot {
    hearings.can_take(slot, request, today) == is_eligible(register, case, hearing, today)
  }

  request_agrees(register, case, request, hearing)
}

// The plan for a copy of a case says whether the case on record is ready to be decided.
proof fn stage_agrees(register: Register, id: CaseId, case: Case, plan: Plan, today: Date) {
  require identical(register.cases.get(id), some(case))
  require is_true_stage(register, case, plan, today)
  claim chain_holds(register, case) == chain_holds(register, register.cases[id])
  claim is_continued(case) == is_continued(register.cases[id])
  claim (plan.stage == :to_decide) == awaits_decision(register, case, today)
  claim (plan.stage == :to_decide) == awaits_decision(register, register.cases[id], today)
}
