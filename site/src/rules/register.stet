// Everything that the clerk keeps. Screens set `district`, `notice_rules` and `longest_continuance`
// directly, since the claims below hold whatever those are. Only this module can change the other
// fields, though Setup, Undo and Redo can put a whole other register in this one's place.
import json { Json }
import time { Date }
import ./cases { Case, CaseId, Continuance, DayEnd, Decision, Heard, Outcome, Reopening, Version }
import ./edges { Edge, Feet }
import ./hearings { Hearing, Obstacle, Request, Slot }
import ./notices { Days, Letter, Mailing, Notice, NoticeRule, NoticeRules, has_notice }
import ./outlines
import ./parcels { Owner, OwnerId, Parcel, ParcelId, Parcels }
import ./review { KindId, Level, ReviewTable, Work, WorkKind }
import ./spelling

part register/promises, register/records, register/planning, register/casework, register/day_ends
part register/continuances, register/resending, register/other_tabs, register/offers
part register/undo_memory, proofs/register

// Streets are only drawn. They play no part in any distance.
pub data Street { name: Text, line: Edge }

pub data District { name: Text, streets: List<Street> = [] }

pub type Register {
  pub district: District,
  pub notice_rules: NoticeRules,
  pub longest_continuance: Days = 60,
  pub readonly kinds: ReviewTable = Map(),
  pub readonly owners: Map<OwnerId, Owner> = Map(),
  pub readonly parcels: Parcels = Map(),
  pub readonly hearings: Map<Date, Hearing> = Map(),
  pub readonly cases: Map<CaseId, Case> = Map(),
  pub readonly last_id: Int = 0,
}
  // There's someone to write to about every parcel, and every case is about a real one.
  claim every _, parcel in @parcels { @owners.has(parcel.owner) }
  claim every _, case in @cases { @parcels.has(case.parcel) }
  // No agenda has more cases than seats, and no case waits for a hearing that's been canceled.
  // allow(slow-guard): A committee holds a few dozen hearings a year.
  claim every date, hearing in @hearings {
    hearing.date == date and seats_taken(@cases, date) <= hearing.seats
  }
  claim every _, case in @cases {
    if case.hearing is some(date) { @hearings.has(date) }
  }
  // A continuance leaves no gap in a hearing, and the session that it came from stays.
  claim every _, case in @cases { case.has_unbroken_chains() }
  claim every _, case in @cases {
    every link in case.continuances { @hearings.has(link.from) }
  }
  // An id is never given out twice, so a new owner can't inherit an old one's letters.
  claim every id, _ in @owners { Int(id) <= @last_id }
  claim every id, _ in @parcels { Int(id) <= @last_id }
  claim every id, _ in @kinds { Int(id) <= @last_id }
  claim every id, _ in @cases { Int(id) <= @cases.size }
  claim every method { @last_id >= old @last_id }
  // Work that isn't in the table never gains a row, whatever ids a loaded register has used.
  claim every method {
    every _, case in old @cases {
      every work in case.current.work { (old @kinds).has(work.kind) or not @kinds.has(work.kind) }
    }
  }
  // No change loses a case or rewrites its past, including a kind of change that's added later.
  claim every method {
    every id, was in old @cases { @cases.get(id) is some(now) and cases.keeps_past(was, now) }
  }
  // A closed case stays just as it is until it's reopened, but for noting how its hearing ended.
  claim every method except [reopen, end_days, recall_after_undo] {
    every id, was in old @cases { was.decision is none or @cases.get(id) == was }
  }
  // Only `decide` closes a case, only `book` and `send_again` record a letter, and only `book` or a
  // continuance gives a case a hearing.
  claim every method except [decide, end_days, recall_after_undo] {
    every id, now in @cases { now.decision is none or (old @cases).get(id) == now }
  }
  claim every method except [book, send_again] {
    every id, now in @cases { now.mailings == ((old @cases).get(id)?.mailings else []) }
  }
  claim every method except [book, continue_hearing] {
    every id, now in @cases {
      now.hearing is none or now.hearing == (old @cases).get(id)?.hearing
    }
  }
  // No other change records a continuance, or brings back one that has ended.
  claim every method except [continue_hearing] {
    every id, now in @cases {
      now.continuances == ((old @cases).get(id)?.continuances else [])
        and if is_continued(now) { (old @cases).get(id) is some(was) and is_continued(was) }
    }
  }
  // While a case keeps its booking, no change to the records alters how that day ended.
  claim every method except [end_days, recall_after_undo, book, continue_hearing, reopen] {
    every id, now in @cases {
      now.hearing is none or now.day_end == (old @cases).get(id)?.day_end
    }
  }

pub Register is Json

pub table Refusal | message: Str {
  missing         | "That record is no longer in the register."
  changed         | "That record was changed in another tab. Cancel, and look at it again."
  same_owner      | "That owner is already listed. Use the one record, so that they get one letter."
  owns_land       | "This owner still has a parcel. Give it a new owner first."
  tangled_outline | "An outline needs three or more corners, and edges that don't cross."
  has_cases       | "This parcel has cases, so it has to stay in the register."
  kind_in_use     | "An application lists this kind of work, so it has to stay in the table."
  day_taken       | "There's already a hearing on that day."
  too_few_seats   | "More cases than that are already on the agenda."
  no_work         | "List at least one piece of work."
  case_closed     | "This case is already closed."
  not_eligible    | "That hearing can't take this case any more."
  unchanged       | "The work is the same as before."
  not_heard       | "This case can't be decided until it has had a hearing with full notice."
  already_used    | "A case was decided at this hearing, so it has to stay."
  none_held       | "This case has no hearing to continue."
  continued_from  | "A case was continued from this hearing, so it has to stay."
  not_waiting     | "This case is no longer awaiting the hearing that its letters announced."
  not_on_list     | "That owner is no longer on this case's notice list."
  too_late        | "A letter mailed today wouldn't leave the full notice period. Book a later hearing to write again."
  letter_changed  | "The case or the owner was changed in another tab, so no letter was recorded."
  offer_changed   | "The case, the hearing or who needs a letter was changed in another tab, so nothing was recorded."
}

pub fn Register.new(district: District, notice_rules: NoticeRules) -> Register {
  Register { district, notice_rules }
}

fn seats_taken(all_cases: Map<CaseId, Case>, date: Date) -> Int {
  all_cases.values().count(case => case.has_seat_on(date))
}

fn Register.new_id(edit self) -> Int {
  @last_id += 1
  @last_id
}

pub fn Register.site_of(self, case: Case) -> read Parcel { @parcels[case.parcel] }

pub fn Register.owner_of(self, parcel: Parcel) -> read Owner { @owners[parcel.owner] }

// The review that a case's work needs, by the table and the parcel as they are now.
pub fn Register.level_of(self, case: Case) -> Level {
  claim is_strictest_review(self, case, result)

  review.required_level(case.current.work, @site_of(case).listing, @kinds)
}
