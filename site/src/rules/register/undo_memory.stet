// What Undo and Redo mustn't take back: how each hearing's day ended, and which ids have been given
// out. Only timeline.stet uses this.
part of register

// One case on one hearing's day. If the whole register is replaced, its id may go to some other
// case, so that isn't enough to know it by.
internal data CaseDay { id: CaseId, parcel: ParcelId, filed: Date, date: Date }

// How that day ended, with the letters and continuances that had led to it.
internal data Remembered {
  day_end: DayEnd,
  mailings: List<Mailing>,
  continuances: List<Continuance>,
}

// Undo and Redo can end a booking and bring it back, so this is kept outside the register. It has
// each day that a case has been seen booked for, with none until there's something to remember.
internal type UndoMemory = Map<CaseDay, Remembered?>

fn case_day(id: CaseId, case: Case, date: Date) -> CaseDay {
  CaseDay { id, parcel: case.parcel, filed: case.filed(), date }
}

fn Register.case_of(self, day: CaseDay) -> read Case? {
  case = try @cases.get(day.id)
  if case_day(day.id, case, day.date) == day { case } else { none }
}

// This register has stood from `since` on, and `next` is taking its place today. It's remembered
// for the days that ended in that time, and for those to come of any case that `next` doesn't have.
internal fn Register.remember_for_undo(
  self,
  edit memory: UndoMemory,
  next: Register,
  since: Date,
  today: Date,
) {
  claim every day, remembered in old memory {
    if day.date < since { memory.get(day) == some(remembered) }
  }

  for id, case in @cases {
    if case.hearing is some(date) { _ = memory.get_or_insert(case_day(id, case, date), none) }
  }

  for day, edit remembered in memory {
    is_final = day.date < today or next.case_of(day) is none
    if day.date >= since and is_final and @case_of(day) is some(case) {
      remembered = @what_to_remember(case, day.date)
    }
  }
}

fn Register.what_to_remember(self, case: Case, date: Date) -> Remembered {
  (mailings, continuances) = (case.mailings, case.continuances)
  if case.hearing == date {
    return Remembered { day_end: @judge_day(case, date), mailings, continuances }
  }

  at = continuances.find_where(it => it.from == date)
    else return Remembered { day_end: :unheard, mailings, continuances }

  // A continuance has the record of the session that it's from.
  link = continuances[at]
  Remembered {
    day_end: :heard(link.heard),
    mailings: mailings[..link.mailings_before],
    continuances: continuances[..at],
  }
}

// What's remembered of the case's hearing, if its day ended after the register was put aside.
fn recall(memory: UndoMemory, id: CaseId, case: Case, taken: Date, today: Date) -> Remembered? {
  date = try case.hearing
  if taken <= date < today { try memory.get(case_day(id, case, date)) } else { none }
}

// Undo and Redo bring back a register that was put aside on `taken`. Each day that has ended since
// then stays as it ended, even for a case that the register has as closed.
internal fn Register.recall_after_undo(edit self, memory: UndoMemory, taken: Date, today: Date) {
  claim changes_only_day_ends(old self, self)

  // Only the loss of a letter, or a different chain of continuances, takes a hearing away.
  claim every id, was in old @cases {
    @cases.get(id) is some(now)
      and if recall(memory, id, was, taken, today) is some(then) {
        if was.mailings.starts_with(then.mailings) and then.continuances == was.continuances {
          now.day_end == then.day_end
        } else {
          now.day_end == :unheard
        }
      } else {
        now.day_end == was.day_end
      }
  }

  for id, edit case in @cases {
    if recall(memory, id, case, taken, today) is some(then) {
      is_intact =
        case.mailings.starts_with(then.mailings) and case.continuances == then.continuances
      case.day_end = if is_intact { then.day_end } else { :unheard }
    }
  }
}

// For a register that Undo or Redo brings back in place of `present`. An open form may still hold
// the id of a record that's been undone. See `no_row` in review.stet for why that matters.
internal fn Register.skip_ids_of(edit self, present: Register) {
  claim identical(self, Register { ..old self, last_id: max(old @last_id, present.last_id) })

  @last_id = max(@last_id, present.last_id)
}
