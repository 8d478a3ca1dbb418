// Judging each hearing's day once, so that later changes to the records can't alter how it ended.
part of register

spec fn changes_only_day_ends(was: Register, now: Register) -> Bool {
  identical(now, Register { ..was, cases: now.cases })
    and (every id: CaseId { now.cases.has(id) == was.cases.has(id) })
    and every id, case in was.cases {
      now.cases.get(id) is some(noted) and noted == Case { ..case, day_end: noted.day_end }
    }
}

// A day is judged once, when it's over or the case is closed.
spec fn is_due_day_end(register: Register, case: Case, today: Date, day_end: DayEnd?) -> Bool {
  if case.hearing is some(date) and (date < today or case.decision is not none) {
    day_end is some(noted)
      and if case.day_end is some(kept) {
        noted == kept
      } else {
        is_true_day_end(register, case, date, noted)
      }
  } else {
    day_end is none
  }
}

// Notes how the day ended for each case whose hearing is over. The page needn't be open at
// midnight: if this comes before every change, the records are still as that day left them.
pub fn Register.end_days(edit self, today: Date) {
  claim changes_only_day_ends(old self, self)
  claim every id, was in old @cases {
    @cases.get(id) is some(now) and is_due_day_end(old self, was, today, now.day_end)
  }

  var day_ends = Map<CaseId, DayEnd?>()
  for id, case in @cases {
    invariant every done, was in @cases {
      _rest.has(done)
        or (day_ends.get(done) is some(noted) and is_due_day_end(self, was, today, noted))
    }

    day_ends[id] = @day_end_of(case, today)
  }

  for id, edit case in @cases { case.day_end = day_ends[id] }
}

// A closed case doesn't wait for midnight, since it goes by how it stood when it was closed.
fn Register.day_end_of(self, case: Case, today: Date) -> DayEnd? {
  claim is_due_day_end(self, case, today, result)

  date = try case.hearing
  if case.is_open() and date >= today { return none }
  @judge_day(case, date)
}

fn Register.judge_day(self, case: Case, date: Date) -> DayEnd {
  if case.day_end is some(kept) { return kept }

  heard = @plan(Case { ..case, decision: none }, date).as_heard() else return :unheard
  :heard(heard)
}

spec fn has_same_earlier_sessions(was: Register, now: Register, case: Case) -> Bool {
  every link in case.continuances {
    was.hearings.get(link.from)?.is_full_committee == now.hearings.get(link.from)?.is_full_committee
  }
}

// The two registers can differ in every owner, address, outline, notice rule, time and place. Once
// its day is on record, a case is ready to be decided in both or in neither, and with no letters.
pub proof fn later_changes_leave_a_hearing(was: Register, now: Register, case: Case, today: Date) {
  claim if is_day_on_record(case, today)
      and due_level(was, case) == due_level(now, case)
      and case.hearing is some(date)
      and was.hearings.get(date)?.is_full_committee == now.hearings.get(date)?.is_full_committee
      and has_same_earlier_sessions(was, now, case)
      and was.plan(case, today) returns before
      and now.plan(case, today) returns after {
    (before.stage == :to_decide) == (after.stage == :to_decide)
      and if after.stage == :to_decide { after.owed.is_empty() and case.day_end != :unheard }
  }

  prove if due_level(was, case) == due_level(now, case)
      and has_same_earlier_sessions(was, now, case) {
    chain_holds(was, case) == chain_holds(now, case)
  }
}
