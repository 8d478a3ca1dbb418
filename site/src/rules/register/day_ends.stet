// Keeping how each hearing's day ended, so that later changes to the records can't alter it.
part of register

spec fn changes_only_day_ends(was: Register, now: Register) -> Bool {
  identical(now, Register { ..was, cases: now.cases })
    and (every id: CaseId { now.cases.has(id) == was.cases.has(id) })
    and every id, case in was.cases {
      now.cases.get(id) is some(noted) and noted == Case { ..case, day_end: noted.day_end }
    }
}

// A day is judged once, when it's over or the case is closed.
spec fn is_due_day_end(register: Register, case: Case, today: Date, day_end: DayEnd?) -> Bool {
  if case.hearing is some(date) and (date < today or case.decision is not none) {
    day_end is some(noted)
      and if case.day_end is some(kept) {
        noted == kept
      } else {
        is_true_day_end(register, case, date, noted)
      }
  } else {
    day_end is none
  }
}

// Notes how the day ended for each case whose hearing is over. The page needn't be open at
// midnight: if this comes before every change, the records are still as that day left them.
pub fn Register.end_days(edit self, today: Date) {
  claim changes_only_day_ends(old self, self)
  claim every id, was in old @cases {
    @cases.get(id) is some(now) and is_due_day_end(old self, was, today, now.day_end)
  }

  var day_ends = Map<CaseId, DayEnd?>()
  for id, case in @cases {
    invariant every done, was in @cases {
      _rest.has(done)
        or (day_ends.get(done) is some(noted) and is_due_day_end(self, was, today, noted))
    }

    day_ends[id] = @day_end_of(case, today)
  }

  for id, edit case in @cases { case.day_end = day_ends[id] }
}

// A closed case doesn't wait for midnight, since it goes by how it stood when it was closed.
fn Register.day_end_of(self, case: Case, today: Date) -> DayEnd? {
  claim is_due_day_end(self, case, today, result)

  date = try case.hearing
  if case.is_open() and date >= today { return none }
  if case.day_end is some(kept) { return kept }

  heard = @plan(Case { ..case, decision: none }, date).as_heard() else return :unheard
  :heard(heard)
}

// Undo and Redo bring back a register that may have been put aside before a hearing's day ended.
// That day ended as it did in `present`, the register that this one replaces.
pub fn Register.end_days_as(edit self, present: Register, today: Date) {
  claim changes_only_day_ends(old self, self)

  // A case that didn't have a record is heard only if `present` says so, on these very letters.
  // Redo may add some that were sent again, which no hearing needs.
  claim every id, was in old @cases {
    @cases.get(id) is some(now)
      and if was.day_end is none and now.day_end is some(:heard(_)) {
        present.cases.get(id) is some(source)
          and source.mailings.is_prefix_of(now.mailings)
          and (every at in source.mailings.size..now.mailings.size { now.mailings[at].is_resent })
          and ((source.hearing, source.day_end) == (now.hearing, now.day_end)
            or any link in source.continuances {
              now.hearing == link.from and now.day_end == :heard(link.heard)
            })
      } else {
        was.day_end is none or now.day_end == was.day_end
      }
  }

  for id, edit case in @cases {
    case.day_end = carried_day_end(case, present.cases.get(id), today)
  }
}

fn carried_day_end(case: Case, present: read Case?, today: Date) -> DayEnd? {
  if case.day_end is some(kept) { return kept }
  date = try case.hearing
  now = try present

  // If the whole register was replaced, that id may belong to some other case.
  is_same_case = now.parcel == case.parcel and now.filed() == case.filed()
  if date >= today or not case.is_open() or not is_same_case { return none }
  if not adds_only_resent(now.mailings, case.mailings) { return :unheard }
  if now.hearing == date and now.continuances == case.continuances { return now.day_end }

  // The continuance that's being taken back has the record of that session.
  next = now.continuances.get(case.continuances.size) else return :unheard
  if next.from == date { :heard(next.heard) } else { :unheard }
}

fn adds_only_resent(earlier: [Mailing], later: [Mailing]) -> Bool {
  earlier.size <= later.size
    and later[..earlier.size] == earlier
    and later[earlier.size..].all(it => it.is_resent)
}

spec fn has_same_earlier_sessions(was: Register, now: Register, case: Case) -> Bool {
  every link in case.continuances {
    was.hearings.get(link.from)?.is_full_committee == now.hearings.get(link.from)?.is_full_committee
  }
}

// The two registers can differ in every owner, address, outline, notice rule, time and place. Once
// its day is on record, a case is ready to be decided in both or in neither, and with no letters.
pub proof fn later_changes_leave_a_hearing(was: Register, now: Register, case: Case, today: Date) {
  claim if is_day_on_record(case, today)
      and due_level(was, case) == due_level(now, case)
      and case.hearing is some(date)
      and was.hearings.get(date)?.is_full_committee == now.hearings.get(date)?.is_full_committee
      and has_same_earlier_sessions(was, now, case)
      and was.plan(case, today) returns before
      and now.plan(case, today) returns after {
    (before.stage == :to_decide) == (after.stage == :to_decide)
      and if after.stage == :to_decide { after.owed.is_empty() and case.day_end != :unheard }
  }

  prove if due_level(was, case) == due_level(now, case)
      and has_same_earlier_sessions(was, now, case) {
    chain_holds(was, case) == chain_holds(now, case)
  }
}
