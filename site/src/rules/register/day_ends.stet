// Keeping how each hearing's day ended, so that later changes to the records can't alter it.
part of register

spec fn changes_only_day_ends(was: Register, now: Register) -> Bool {
  identical(now, Register { ..was, cases: now.cases })
    and (every id: CaseId { now.cases.has(id) == was.cases.has(id) })
    and every id, case in was.cases {
      now.cases.get(id) is some(noted) and noted == Case { ..case, day_end: noted.day_end }
    }
}

// A day is judged once, when it's over or the case is closed.
spec fn is_due_day_end(register: Register, case: Case, today: Date, day_end: DayEnd?) -> Bool {
  if case.hearing is some(date) and (date < today or case.decision is not none) {
    day_end is some(noted)
      and if case.day_end is some(kept) {
        noted == kept
      } else {
        is_true_day_end(register, case, date, noted)
      }
  } else {
    day_end is none
  }
}

// Notes how the day ended for each case whose hearing is over. The page needn't be open at
// midnight: if this comes before every change, the records are still as that day left them.
pub fn Register.end_days(edit self, today: Date) {
  claim changes_only_day_ends(old self, self)
  claim every id, was in old @cases {
    @cases.get(id) is some(now) and is_due_day_end(old self, was, today, now.day_end)
  }

  var day_ends = Map<CaseId, DayEnd?>()
  for id, case in @cases {
    invariant every done, was in @cases {
      _rest.has(done)
        or (day_ends.get(done) is some(noted) and is_due_day_end(self, was, today, noted))
    }

    day_ends[id] = @day_end_of(case, today)
  }

  for id, edit case in @cases { case.day_end = day_ends[id] }
}

// A closed case doesn't wait for midnight, since it goes by how it stood when it was closed.
fn Register.day_end_of(self, case: Case, today: Date) -> DayEnd? {
  claim is_due_day_end(self, case, today, result)

  date = try case.hearing
  if case.is_open() and date >= today { return none }
  @judge_day(case, date)
}

fn Register.judge_day(self, case: Case, date: Date) -> DayEnd {
  if case.day_end is some(kept) { return kept }

  heard = @plan(Case { ..case, decision: none }, date).as_heard() else return :unheard
  :heard(heard)
}

// A case's place on one day's agenda. If the whole register is replaced, its id may go to some
// other case, so that isn't enough to know it by.
pub data Booking { id: CaseId, parcel: ParcelId, filed: Date, date: Date }

fn booking_of(id: CaseId, case: Case, date: Date) -> Booking {
  Booking { id, parcel: case.parcel, filed: case.filed(), date }
}

// How a booking's day ended, with the letters and continuances that had led to it.
pub data Ending { day_end: DayEnd, mailings: List<Mailing>, continuances: List<Continuance> }

// Undo and Redo can end a booking and bring it back, so these are kept outside the register. They
// have every booking that's been seen, with none until there's an ending to note.
pub type Endings = Map<Booking, Ending?>

fn Register.case_of(self, booking: Booking) -> read Case? {
  case = try @cases.get(booking.id)
  if booking_of(booking.id, case, booking.date) == booking { case } else { none }
}

// This register has stood from `since` on, and `next` is taking its place today. It judges the days
// that ended in that time, and those to come of any case that `next` doesn't have.
pub fn Register.note_endings(
  self,
  edit endings: Endings,
  next: Register,
  since: Date,
  today: Date,
) {
  claim every booking, ending in old endings {
    if booking.date < since { endings.get(booking) == some(ending) }
  }

  for id, case in @cases {
    if case.hearing is some(date) { _ = endings.get_or_insert(booking_of(id, case, date), none) }
  }

  for booking, edit ending in endings {
    is_final = booking.date < today or next.case_of(booking) is none
    if booking.date >= since and is_final and @case_of(booking) is some(case) {
      ending = @ending_of(case, booking.date)
    }
  }
}

fn Register.ending_of(self, case: Case, date: Date) -> Ending {
  (mailings, continuances) = (case.mailings, case.continuances)
  if case.hearing == date {
    return Ending { day_end: @judge_day(case, date), mailings, continuances }
  }

  at = continuances.find_where(it => it.from == date)
    else return Ending { day_end: :unheard, mailings, continuances }

  // A continuance has the record of the session that it's from.
  link = continuances[at]
  Ending {
    day_end: :heard(link.heard),
    mailings: mailings[..link.mailings_before],
    continuances: continuances[..at],
  }
}

// Undo and Redo bring back a register that was put aside on `taken`. Each day that has ended since
// then stays as it ended, even for a case that the register has as closed.
pub fn Register.end_days_as(edit self, endings: Endings, taken: Date, today: Date) {
  claim changes_only_day_ends(old self, self)

  // Only the loss of a letter, or a different chain of continuances, takes a hearing away.
  claim every id, was in old @cases {
    @cases.get(id) is some(now)
      and if ending_since(id, was, endings, taken, today) is some(ending) {
        if was.mailings.starts_with(ending.mailings) and ending.continuances == was.continuances {
          now.day_end == ending.day_end
        } else {
          now.day_end == :unheard
        }
      } else {
        now.day_end == was.day_end
      }
  }

  for id, edit case in @cases {
    if ending_since(id, case, endings, taken, today) is some(ending) {
      is_intact =
        case.mailings.starts_with(ending.mailings) and case.continuances == ending.continuances
      case.day_end = if is_intact { ending.day_end } else { :unheard }
    }
  }
}

// How the case's day ended, if that was after its register was put aside.
fn ending_since(id: CaseId, case: Case, endings: Endings, taken: Date, today: Date) -> Ending? {
  date = try case.hearing
  if taken <= date < today { try endings.get(booking_of(id, case, date)) } else { none }
}

spec fn has_same_earlier_sessions(was: Register, now: Register, case: Case) -> Bool {
  every link in case.continuances {
    was.hearings.get(link.from)?.is_full_committee == now.hearings.get(link.from)?.is_full_committee
  }
}

// The two registers can differ in every owner, address, outline, notice rule, time and place. Once
// its day is on record, a case is ready to be decided in both or in neither, and with no letters.
pub proof fn later_changes_leave_a_hearing(was: Register, now: Register, case: Case, today: Date) {
  claim if is_day_on_record(case, today)
      and due_level(was, case) == due_level(now, case)
      and case.hearing is some(date)
      and was.hearings.get(date)?.is_full_committee == now.hearings.get(date)?.is_full_committee
      and has_same_earlier_sessions(was, now, case)
      and was.plan(case, today) returns before
      and now.plan(case, today) returns after {
    (before.stage == :to_decide) == (after.stage == :to_decide)
      and if after.stage == :to_decide { after.owed.is_empty() and case.day_end != :unheard }
  }

  prove if due_level(was, case) == due_level(now, case)
      and has_same_earlier_sessions(was, now, case) {
    chain_holds(was, case) == chain_holds(now, case)
  }
}
