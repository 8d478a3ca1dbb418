// The steps of a case, from filing to decision.
part of register

spec fn changes_only(id: CaseId, was: Register, now: Register) -> Bool {
  (every other: CaseId { other == id or now.cases.get(other) == was.cases.get(other) })
    and identical(now.notice_rules, was.notice_rules)
    and now.longest_continuance == was.longest_continuance
    and identical(now.kinds, was.kinds)
    and identical(now.owners, was.owners)
    and identical(now.parcels, was.parcels)
    and identical(now.hearings, was.hearings)
}

pub fn Register.file(
  edit self,
  parcel: ParcelId,
  applicant: Str,
  work: [Work],
  today: Date,
) -> CaseId {
  claim every id, case in old @cases { @cases.get(id) == case }
  claim succeeds == (@parcels.has(parcel) and not work.is_empty())
  claim if fails { identical(self, old self) } else { changes_only(result, old self, self) }
  claim if succeeds {
    @cases.get(result) is some(case)
      and (case.parcel, case.filed()) == (parcel, today)
      and case.applicant == applicant
      and case.current.work == work
      and case.mailings.is_empty()
      and case.hearing is none
      and case.day_end is none
      and case.decision is none
  }

  if not @parcels.has(parcel) { fail Refusal.missing }
  if work.is_empty() { fail Refusal.no_work }

  id = CaseId(@cases.size + 1)
  @cases[id] = Case { parcel, applicant, current: Version { date: today, work } }
  id
}

fn Register.open_case(self, id: CaseId) -> Case {
  case = @cases.get(id) else fail Refusal.missing
  if not case.is_open() { fail Refusal.case_closed }
  case
}

// Puts a case on an agenda, and records a letter to each owner who needs one as mailed today.
pub fn Register.book(edit self, id: CaseId, date: Date, today: Date) {
  claim if fails {
    identical(self, old self)
  } else {
    @cases.get(id) is some(case)
      and @hearings.get(date) is some(hearing)
      and case.hearing == date
      and case.day_end is none
      and not is_continued(case)
      and neighbors_have_notice(self, case, hearing)
  }

  // After a continuance, every owner in range gets a new letter, with the full period.
  claim if succeeds
      and (old @cases).get(id) is some(was)
      and was.continuances.last() is some(latest)
      and is_since_letters(was, latest) {
    @cases.get(id) is some(now)
      and now.mailings.size > was.mailings.size
      and now.mailings.last() is some(added)
      and date.day_number() - today.day_number() > due_rule(old self, was).days
      and every owner: OwnerId {
        if owns_land_in_range(old self, was, owner) { notices.has_letter_to(owner, added) }
      }
  }

  // It adds at most one mailing, in which nobody has two letters, however many parcels they own.
  spec sent_before = (old @cases).get(id)?.mailings else []
  claim if succeeds and @cases.get(id) is some(case) and case.mailings != sent_before {
    case.mailings.last() is some(added)
      and case.mailings == sent_before + [added]
      and added.sent == today
      and notices.has_one_letter_each(added)
  }

  // Every eligible hearing can be booked, and no other. Only its booking and letters change.
  claim succeeds
    == ((old @cases).get(id) is some(was)
      and awaits_committee(old self, was)
      and (old @hearings).get(date) is some(hearing)
      and is_eligible(old self, was, hearing, today))

  claim changes_only(id, old self, self)
  claim if (old @cases).get(id) is some(was) and @cases.get(id) is some(now) {
    now == Case { ..was, hearing: now.hearing, day_end: now.day_end, mailings: now.mailings }
  }

  claim if (old @cases).get(id) is some(was)
      and @cases.get(id) is some(now)
      and now.mailings != was.mailings {
    now.mailings.last() is some(added)
      and @hearings.get(date) is some(hearing)
      and is_due_mailing(old self, was, hearing, added)
  }

  var case = @open_case(id)
  hearing = @hearings.get(date) else fail Refusal.not_eligible
  request = @request(case) else fail Refusal.not_eligible
  proof request_agrees(self, case, request, hearing)
  proof slot_agrees(self, case, request, hearing, today)
  prove identical(@cases.get(id), some(case))
  prove is_eligible(self, case, hearing, today)
    == is_eligible(old self, (old @cases)[id], hearing, today)
  if request.obstacle(@slot(case, hearing), today) is not none { fail Refusal.not_eligible }

  mailing = @mailing(@site_of(case), request, hearing, request.owed(hearing), today)
  prove is_due_mailing(self, case, hearing, mailing)
  spec was = case
  notices.record(edit case.mailings, mailing)
  case.hearing = date
  case.day_end = none
  @cases[id] = case
  proof mailing_completes_notice(old self, self, was, @cases[id], hearing, mailing)
}

fn Register.mailing(
  self,
  site: Parcel,
  request: Request,
  hearing: Hearing,
  owed: [OwnerId],
  today: Date,
) -> Mailing {
  claim result.sent == today and result.notice == request.notice_for(hearing)
  claim result.letters.size == owed.size
  claim every index, owner in owed { result.letters[index].owner == owner }
  claim every owner in owed { result.goes_to(owner) }
  claim result.site == site.address and result.feet == request.rule.feet and not result.is_resent
  claim every letter in result.letters {
    owed.has(letter.owner) and is_addressed_rightly(self, site, request.rule.feet, letter)
  }

  feet = request.rule.feet
  in_range = @parcels.values().filter(parcel => parcel.is_within(feet, site))
  letters = owed.map(owner => @letter_to(owner, in_range))
  Mailing { sent: today, site: site.address, feet, notice: request.notice_for(hearing), letters }
}

fn Register.letter_to(self, owner: OwnerId, in_range: [Parcel]) -> Letter {
  holdings = in_range.filter(parcel => parcel.owner == owner).map(parcel => parcel.address)
  Letter { owner, name: @owners[owner].name, address: @owners[owner].address, holdings }
}

// The case as it would be with this work. It gives up its seat if it no longer needs one.
pub fn Register.amended(self, case: Case, work: [Work], today: Date) -> Case {
  claim cases.keeps_past(case, result) and result.earlier.size == case.earlier.size + 1
  claim result.current.work == work and result.current.date == today
  claim result.mailings == case.mailings and result.decision == case.decision
  claim result.hearing == if @level_of(result).needs_hearing() { case.hearing } else { none }
  claim result.day_end == if @level_of(result).needs_hearing() { case.day_end } else { none }

  var next = Case {
    ..case,
    current: Version { date: today, work, mailings_before: case.mailings.size },
    earlier: case.earlier + [case.current],
  }

  if not @level_of(next).needs_hearing() { next.end_booking() }
  next
}

pub fn Register.amend(edit self, id: CaseId, work: [Work], today: Date) {
  spec was = (old @cases).get(id)
  claim succeeds
    == (was is some(case) and case.decision is none and work.size > 0 and work != case.current.work)
  claim if fails { identical(self, old self) } else { changes_only(id, old self, self) }

  // What's saved is what the form previewed.
  claim if succeeds and was is some(case) {
    @cases.get(id) == (old self).amended(case, work, today)
  }

  case = @open_case(id)
  if work.is_empty() { fail Refusal.no_work }
  if work == case.current.work { fail Refusal.unchanged }
  @cases[id] = @amended(case, work, today)
}

pub fn Register.decide(edit self, id: CaseId, outcome: Outcome, note: Str, today: Date) {
  // Work that needs a hearing is never approved or denied behind the neighbors' backs.
  claim if succeeds
      and outcome != :withdrawn
      and (old @cases).get(id) is some(case)
      and (old self).level_of(case).needs_hearing() {
    case.hearing is some(date)
      and date <= today
      and @hearings.get(date) is some(hearing)
      and is_noticed(old self, case, hearing, today)
      and (hearing.is_full_committee or (old self).level_of(case) != :full)
  }

  // Nor is any work approved or denied that wasn't in the application when it was heard.
  claim if succeeds
      and outcome != :withdrawn
      and (old @cases).get(id) is some(case)
      and (old self).level_of(case).needs_hearing() {
    case.hearing is some(date) and cases.adds_nothing_since(case, date)
  }

  // Nor before the session that was announced, if the neighbors have had no letter since.
  claim if succeeds
      and outcome != :withdrawn
      and (old @cases).get(id) is some(case)
      and (old self).level_of(case).needs_hearing()
      and case.continuances.last() is some(latest)
      and is_since_letters(case, latest) {
    latest.to <= today
  }

  // The record says what was decided and when, and at the review that the work required.
  claim if succeeds {
    (old @cases).get(id) is some(was)
      and @cases.get(id)?.decision is some(made)
      and (made.date, made.outcome) == (today, outcome)
      and made.note == note
      and is_strictest_review(old self, was, made.level)
  }

  // An open case can always be withdrawn, and can be decided once any hearing that it needs is
  // held.
  claim succeeds
    == ((old @cases).get(id) is some(was)
      and was.decision is none
      and (outcome == :withdrawn
        or not awaits_committee(old self, was)
        or awaits_decision(old self, was, today)))

  claim if fails { identical(self, old self) } else { changes_only(id, old self, self) }
  claim if succeeds and (old @cases).get(id) is some(was) and @cases.get(id) is some(now) {
    if awaits_decision(old self, was, today)
        or (is_day_on_record(was, today) and was.day_end is some(:heard(_))) {
      now == Case { ..was, decision: now.decision }
    } else {
      now == Case { ..was, hearing: none, day_end: none, decision: now.decision }
    }
  }

  var case = @open_case(id)
  plan = @plan(case, today)
  proof stage_agrees(self, id, case, plan, today)
  if outcome != :withdrawn and not plan.can_be_decided() { fail Refusal.not_heard }

  // A case stays on an agenda only if it was heard.
  if plan.stage != :to_decide and case.heard_by(today) is none { case.end_booking() }
  case.decision = Decision { date: today, outcome, level: plan.level, note }
  @cases[id] = case
}

// The decision is set aside, and stays in the case's history.
pub fn Register.reopen(edit self, id: CaseId, today: Date) {
  claim changes_only(id, old self, self)
  claim if (old @cases).get(id) is some(was) {
    succeeds
      and @cases.get(id) is some(now)
      and now == Case { ..was, decision: none, day_end: now.day_end, reopenings: now.reopenings }
      and if was.decision is some(made) {
        now.reopenings.size == was.reopenings.size + 1
          and now.reopenings.last() is some(added)
          and (added.date, added.decision) == (today, made)
          and now.day_end == if is_day_on_record(was, today) { was.day_end } else { none }
      } else {
        now == was
      }
  }

  edit case = @cases.get(id) else fail Refusal.missing
  decision = case.decision.take() else return

  // If its hearing's day isn't over, it goes by today's records again.
  case.day_end = case.day_end_by(today)
  (amendments_before, mailings_before) = (case.earlier.size, case.mailings.size)
  case.reopenings.push(Reopening { date: today, decision, amendments_before, mailings_before })
}
