// Carrying a hearing over to a later session, on the committee's announcement and with no letters.
part of register

// Why the case's hearing can't go on at this session, or none if it can.
pub fn Register.bar_to_continuing(self, case: Case, session: Hearing, today: Date) -> Obstacle? {
  claim if @hearings.get(session.date) == session and @cases.values().has(case) {
    (result is none) == can_go_on_at(self, case, session, today)
  }

  held = case.hearing else return :not_later
  first = case.chain().first()?.from else held
  if session.date < today { return :past }
  if session.date <= held { return :not_later }
  if not session.may_hear(@level_of(case)) { return :wrong_body }
  if session.date.day_number() - first.day_number() > @longest_continuance { return :beyond_limit }
  if @slot(case, session).taken >= session.seats { return :no_room }
  none
}

pub fn Register.continue_hearing(edit self, id: CaseId, to: Date, reason: Str, today: Date) {
  // A case that's ready to be decided can go on at any session that qualifies, and at no other.
  claim succeeds
    == ((old @cases).get(id) is some(was)
      and awaits_decision(old self, was, today)
      and (old @hearings).get(to) is some(session)
      and can_go_on_at(old self, was, session, today))

  claim if fails { identical(self, old self) } else { changes_only(id, old self, self) }

  // It records what was announced, and what the earlier session heard.
  claim if succeeds and (old @cases).get(id) is some(was) {
    @cases.get(id) is some(now)
      and now.continuances.last() is some(added)
      and now == Case { ..was, hearing: to, day_end: none, continuances: now.continuances }
      and now.continuances == was.continuances + [added]
      and is_continued(now)
      and (added.date, added.to) == (today, to)
      and was.hearing == added.from
      and added.reason == reason
      and @hearings.get(to)?.venue == added.venue
      and if is_day_on_record(was, today) {
        was.day_end == :heard(added.heard)
      } else {
        is_as_it_stands(old self, was, added.heard)
      }
  }

  // A chain starts only from a hearing that has been held, and that the neighbors had letters for.
  claim if succeeds and (old @cases).get(id) is some(was) and not is_continued(was) {
    was.hearing is some(first)
      and first <= today
      and @hearings.get(first) is some(session)
      and (was.heard_by(today) is not none or neighbors_have_notice(old self, was, session))
  }

  var case = @open_case(id)
  plan = @plan(case, today)
  proof stage_agrees(self, id, case, plan, today)
  heard = plan.as_heard() else fail Refusal.none_held
  from = case.hearing else fail Refusal.none_held
  session = @hearings.get(to) else fail Refusal.not_eligible
  if @bar_to_continuing(case, session, today) is not none { fail Refusal.not_eligible }

  case.continuances.push(Continuance {
    date: today,
    from,
    to,
    venue: session.venue,
    reason,
    heard: case.heard_by(today) else heard,
    amendments_before: case.earlier.size,
    mailings_before: case.mailings.size,
    reopenings_before: case.reopenings.size,
  })

  case.hearing = to
  case.day_end = none
  @cases[id] = case
}

// The two registers can differ in every owner, address, outline and notice rule, and in the limit.
// A continuance stands in both or in neither, and needs no letters if it does.
pub proof fn later_changes_leave_a_continuance(
  was: Register,
  now: Register,
  case: Case,
  today: Date,
) {
  claim if is_continued(case)
      and due_level(was, case) == due_level(now, case)
      and identical(was.hearings, now.hearings)
      and was.plan(case, today) returns before
      and now.plan(case, today) returns after
      and before.stage is :waiting | :to_decide {
    after.stage == before.stage and after.owed.is_empty()
  }
}
