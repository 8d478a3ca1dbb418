// Where a case stands. None of this is stored, so it follows every change to the register.
part of register

pub table Stage | label: Str {
  fresh_notices | "Fresh notices needed"
  first_notices | "Notices to mail"
  unbooked      | "Hearing to book"
  to_decide     | "Decision to record"
  to_sign       | "Ready to sign"
  waiting       | "Awaiting hearing"
  closed        | "Closed"
}

// `request` is none unless the case is open and needs a hearing. `hearing` is the one that it's
// booked for if that still stands, or else the earliest that can take it. `owed` need letters.
// `heard` is there if the case rests on a hearing whose day has ended, or on a continuance.
pub data Plan {
  level: Level,
  stage: Stage,
  request: Request? = none,
  hearing: Hearing? = none,
  owed: List<OwnerId> = [],
  heard: Heard? = none,
}

pub fn Plan.needs_booking(self) -> Bool { @stage is :first_notices | :fresh_notices | :unbooked }

pub fn Plan.can_be_decided(self) -> Bool { @stage is :to_sign | :to_decide }

// Every owner on the list then has a letter for the coming hearing. After a continuance, none has.
pub fn Plan.waits_on_letters(self) -> Bool { @stage == :waiting and @heard is none }

// What the session has before it, if the case is ready to be decided there.
fn Plan.as_heard(self) -> Heard? {
  if @stage != :to_decide { return none }
  request = try @request
  Heard { work: request.work, level: request.level, owners: @heard?.owners else request.owners }
}

// What the case asks of a hearing, or none if it doesn't need one.
pub fn Register.request(self, case: Case) -> Request? {
  claim (result is not none) == due_level(self, case).needs_hearing()
  claim if result is some(request) { is_request_of(self, case, request) }

  // The property's own owner is always on the list, so it's never empty.
  claim if result is some(request) {
    @parcels.get(case.parcel) is some(site) and request.owners.has(site.owner)
  }

  level = @level_of(case)
  rule = try @notice_rules.at(level)
  site = @site_of(case)
  owners = parcels.owners_within(@parcels, rule.feet, site)
  Request {
    site: site.address,
    work: case.current.work,
    level,
    rule,
    owners,
    mailings: case.live_mailings(),
  }
}

// A case doesn't compete with itself for a seat.
pub fn Register.slot(self, case: Case, hearing: Hearing) -> Slot {
  own_seat = if case.has_seat_on(hearing.date) { 1 } else { 0 }
  Slot { hearing, taken: seats_taken(@cases, hearing.date) - own_seat }
}

// A booking doesn't count if the case has since outgrown the session, or the session has changed.
fn Register.booked_hearing(self, case: Case) -> Hearing? {
  hearing = try @hearings.get(try case.hearing)
  if hearing.may_hear(@level_of(case)) { hearing } else { none }
}

// The case needn't be in the register, so a form can ask about one that's still being typed.
pub fn Register.plan(self, case: Case, today: Date) -> Plan {
  // An open case shows the strictest review of its work, and a closed one that of its decision.
  claim if case.decision is some(decision) {
    result.level == decision.level
  } else {
    is_strictest_review(self, case, result.level)
  }

  // The clerk is told that no letters are needed only if every neighbor has notice, or had it when
  // the case was heard or first continued.
  claim if result.hearing is some(hearing) and result.owed.is_empty() {
    rests_on_record(self, case, today) or neighbors_have_notice(self, case, hearing)
  }

  // Nobody stays away from a hearing because their letter was about some other house.
  claim if result.hearing is not none and result.owed.is_empty() {
    rests_on_record(self, case, today) or neighbors_know_the_address(self, case)
  }

  // If any are needed, the hearing leaves them the full period.
  claim if result.hearing is some(hearing) and not result.owed.is_empty() {
    @notice_rules.at(@level_of(case)) is some(rule)
      and today.day_number() + rule.days + 1 <= hearing.date.day_number()
  }

  // An applicant isn't kept waiting: no earlier hearing is passed over, except to keep a booking.
  // A booking that can still be kept is kept.
  claim every _, other in @hearings {
    if awaits_committee(self, case) and is_eligible(self, case, other, today) {
      result.hearing is some(chosen)
        and (case.hearing == chosen.date
          or (case.hearing != other.date and chosen.date <= other.date))
    }
  }

  // The hearing has room and the right members. Only a booking that stands can be in the past.
  claim if result.hearing is some(hearing) {
    awaits_committee(self, case)
      and can_seat(self, case, hearing)
      and (booking_stands(self, case, today) or is_eligible(self, case, hearing, today))
  }

  claim if awaits_committee(self, case) and booking_stands(self, case, today) {
    result.hearing?.date == case.hearing
  }

  // Letters are owed to just the owners in range who lack notice of that hearing, unless it's
  // been held.
  claim every owner: OwnerId {
    result.owed.has(owner)
      == (awaits_committee(self, case)
        and not rests_on_record(self, case, today)
        and owns_land_in_range(self, case, owner)
        and not (result.hearing is some(hearing) and was_told(self, case, owner, hearing)))
  }

  claim result.owed.all_distinct(owner => owner)
  claim (result.request is not none) == awaits_committee(self, case)
  claim if result.request is some(asked) { is_request_of(self, case, asked) }
  claim is_true_stage(self, case, result, today)
  claim (result.heard is not none) == rests_on_record(self, case, today)
  claim if result.heard is some(heard) {
    if is_day_on_record(case, today) {
      case.day_end == :heard(heard)
    } else {
      case.continuances.last()?.heard == heard
    }
  }

  if case.decision is some(decision) { return Plan { level: decision.level, stage: :closed } }
  level = @level_of(case)
  request = @request(case) else return Plan { level, stage: :to_sign }

  if @booked_hearing(case) is some(booked)
      and case.is_all_heard_on(booked.date)
      and @is_chain_good(case, request)
      and @is_in_order(case, request, booked, today) {
    prove booking_stands(self, case, today)
    stage: Stage = if booked.date <= today { :to_decide } else { :waiting }
    heard = case.heard_by(today) else case.continuance()?.heard
    return Plan { level, stage, request, hearing: booked, heard }
  }

  prove not booking_stands(self, case, today)
  hearing = @best_hearing(case, request, today)
  proof if hearing is some(best) { request_agrees(self, case, request, best) }
  owed = if hearing is some(best) { request.owed(best) } else { request.owners }
  Plan { level, stage: booking_stage(case, owed), request, hearing, owed }
}

// Notice is judged by today's records until the hearing's day has ended, and never again. For a
// case that was continued, it's the announcement that has to be right.
fn Register.is_in_order(self, case: Case, request: Request, booked: Hearing, today: Date) -> Bool {
  proved require is_request_of(self, case, request) and @parcels.has(case.parcel)
  claim result
    == if is_day_on_record(case, today) {
      is_heard_on_record(self, case)
    } else {
      is_announced(self, case, booked)
    }

  proof request_agrees(self, case, request, booked)
  match case.day_end_by(today) {
    none => match case.continuance() {
      some(announced) => spelling.is_alike(announced.venue, booked.venue)
      none => request.owed(booked).is_empty()
    }
    some(:unheard) => false
    some(:heard(heard)) => was_all_heard(request, heard)
  }
}

fn was_all_heard(request: Request, heard: Heard) -> Bool {
  heard.level.is_at_least(request.level) and notices.covers(heard.work, request.work)
}

// Each session that a case was continued from has to be good for the case as it is now.
fn Register.is_chain_good(self, case: Case, request: Request) -> Bool {
  proved require is_request_of(self, case, request) and case.hearing is not none
  claim result == chain_holds(self, case)

  case.chain().all(
    link => @hearings.get(link.from) is some(session)
      and session.may_hear(request.level)
      and was_all_heard(request, link.heard)
  )
}

// A case keeps its date if fresh letters can still go out in time.
fn Register.best_hearing(self, case: Case, request: Request, today: Date) -> Hearing? {
  proved require is_request_of(self, case, request) and @parcels.has(case.parcel)
  claim if result is some(best) { is_eligible(self, case, best, today) }
  claim every _, other in @hearings {
    if is_eligible(self, case, other, today) {
      result is some(best)
        and (case.hearing == best.date or (case.hearing != other.date and best.date <= other.date))
    }
  }

  // A slot can be asked in place of the records.
  prove every other in @hearings.values() {
    hearings.can_take(@slot(case, other), request, today) == is_eligible(self, case, other, today)
  } by {
    slot_agrees(self, case, request, other, today)
  }

  if @booked_hearing(case) is some(booked)
      and request.obstacle(@slot(case, booked), today) is none {
    return booked
  }

  slots = @hearings.values().map(hearing => @slot(case, hearing))

  // Each eligible hearing is among the slots that are searched.
  prove every _, other in @hearings {
    if is_eligible(self, case, other, today) {
      any slot in slots {
        slot.hearing == other and hearings.can_take(slot, request, today)
      }
    }
  }

  request.earliest(slots, today)
}

fn booking_stage(case: Case, owed: [OwnerId]) -> Stage {
  if case.mailings.is_empty() { return :first_notices }
  if owed.is_empty() { :unbooked } else { :fresh_notices }
}
