// The words that the register's claims are written in. They go by the records themselves, and not
// by a Plan, a Request or a Slot, so a slip in making one of those can't hide in a claim too.
part of register

// Whether `level` is the strictest review that any of the case's work requires on its own parcel.
spec fn is_strictest_review(register: Register, case: Case, level: Level) -> Bool {
  site = register.parcels.get(case.parcel) else return false
  (all_work, kinds) = (case.current.work, register.kinds)
  (every work in all_work {
    level.is_at_least(review.level_of(work, site.listing, kinds))
  })
    and (level == :exempt
      or any work in all_work { level == review.level_of(work, site.listing, kinds) })
}

spec fn due_level(register: Register, case: Case) -> Level {
  site = register.parcels.get(case.parcel) else return :full
  review.required_level(case.current.work, site.listing, register.kinds)
}

spec fn due_rule(register: Register, case: Case) -> NoticeRule {
  rules = register.notice_rules
  if due_level(register, case) == :full { rules.full } else { rules.hearing }
}

pub spec fn is_in_range(register: Register, case: Case, parcel: Parcel) -> Bool {
  site = register.parcels.get(case.parcel) else return false
  outlines.are_within(site.outline, parcel.outline, due_rule(register, case).feet)
}

pub spec fn owns_land_in_range(register: Register, case: Case, owner: OwnerId) -> Bool {
  any _, parcel in register.parcels {
    parcel.owner == owner and is_in_range(register, case, parcel)
  }
}

// An announcement replaces every letter before it.
spec fn mailings_that_count(case: Case) -> [Mailing] {
  latest = case.continuances.last() else return case.mailings
  if latest.mailings_before < case.mailings.size {
    case.mailings[latest.mailings_before..]
  } else {
    []
  }
}

// The owner's latest letter announced this property, this hearing and all of the work, in time,
// and no continuance has replaced it.
pub spec fn was_told(register: Register, case: Case, owner: OwnerId, hearing: Hearing) -> Bool {
  site = register.parcels.get(case.parcel) else return false
  level = due_level(register, case)
  due = Notice { work: case.current.work, level, hearing: hearing.date, venue: hearing.venue }
  has_notice(owner, mailings_that_count(case), site.address, due, due_rule(register, case).days)
}

// The promise to the neighbors: whoever owns land in range has had full notice of this hearing.
pub spec fn neighbors_have_notice(register: Register, case: Case, hearing: Hearing) -> Bool {
  register.parcels.has(case.parcel) and every _, parcel in register.parcels {
    if is_in_range(register, case, parcel) { was_told(register, case, parcel.owner, hearing) }
  }
}

// The last that each neighbor heard of the case was about the address that its property has.
spec fn neighbors_know_the_address(register: Register, case: Case) -> Bool {
  site = register.parcels.get(case.parcel) else return false
  every _, parcel in register.parcels {
    if is_in_range(register, case, parcel) {
      notices.latest_to(parcel.owner, mailings_that_count(case)) is some(latest)
        and spelling.is_alike(latest.site, site.address)
    }
  }
}

pub spec fn is_request_of(register: Register, case: Case, request: Request) -> Bool {
  register.parcels.get(case.parcel)?.address == request.site
    and request.work == case.current.work
    and request.mailings == mailings_that_count(case)
    and request.level == due_level(register, case)
    and request.rule == due_rule(register, case)
    and request.owners.all_distinct(owner => owner)
    and every owner: OwnerId {
      request.owners.has(owner) == owns_land_in_range(register, case, owner)
    }
}

// The hearing is on the calendar, has the members that the case needs, and has a seat for it.
spec fn can_seat(register: Register, case: Case, hearing: Hearing) -> Bool {
  agenda_size = register.cases.values().count(other => other.has_seat_on(hearing.date))
  register.hearings.get(hearing.date) == hearing
    and (hearing.is_full_committee or due_level(register, case) != :full)
    and (case.has_seat_on(hearing.date) or agenda_size < hearing.seats)
}

spec fn is_eligible(register: Register, case: Case, hearing: Hearing, today: Date) -> Bool {
  days_ahead = hearing.date.day_number() - today.day_number()
  can_seat(register, case, hearing)
    and days_ahead >= 0
    and (days_ahead > due_rule(register, case).days
      or neighbors_have_notice(register, case, hearing))
}

// The hearing's day is over, and the register has a record of how it ended.
pub spec fn is_day_on_record(case: Case, today: Date) -> Bool {
  case.hearing is some(date) and date < today and case.day_end is not none
}

// By that record, the committee heard all of the work, at no lighter a review than it now requires.
spec fn is_heard_on_record(register: Register, case: Case) -> Bool {
  case.day_end is some(:heard(heard))
    and heard.level.is_at_least(due_level(register, case))
    and notices.has_all_of(heard.work, case.current.work)
}

// No letter has gone out since this continuance was announced.
spec fn is_since_letters(case: Case, link: Continuance) -> Bool {
  link.mailings_before == case.mailings.size
}

// The case is on its agenda by an announcement, and not by letters.
spec fn is_continued(case: Case) -> Bool {
  case.hearing is not none
    and case.continuances.last() is some(latest)
    and is_since_letters(case, latest)
}

// Each earlier session of this hearing can take the case, and heard all of its work at no lighter a
// review than it now requires.
spec fn chain_holds(register: Register, case: Case) -> Bool {
  every link in case.continuances {
    if is_since_letters(case, link) {
      register.hearings.get(link.from) is some(session)
        and (session.is_full_committee or due_level(register, case) != :full)
        and link.heard.level.is_at_least(due_level(register, case))
        and notices.has_all_of(link.heard.work, case.current.work)
    }
  }
}

// The session is as the committee announced it, or else every neighbor has a letter about it.
spec fn is_announced(register: Register, case: Case, hearing: Hearing) -> Bool {
  if is_continued(case) and case.continuances.last() is some(latest) {
    spelling.is_alike(latest.venue, hearing.venue)
  } else {
    neighbors_have_notice(register, case, hearing)
  }
}

// Notice goes by the record of the hearing's day if there is one, and otherwise by today's records.
spec fn is_noticed(register: Register, case: Case, hearing: Hearing, today: Date) -> Bool {
  chain_holds(register, case)
    and if is_day_on_record(case, today) {
      is_heard_on_record(register, case)
    } else {
      is_announced(register, case, hearing)
    }
}

// The case is on an agenda, and nothing more has to be done before it's decided there.
spec fn booking_stands(register: Register, case: Case, today: Date) -> Bool {
  case.hearing is some(date)
    and register.hearings.get(date) is some(hearing)
    and can_seat(register, case, hearing)
    and cases.adds_nothing_since(case, date)
    and is_noticed(register, case, hearing, today)
}

pub spec fn awaits_committee(register: Register, case: Case) -> Bool {
  case.decision is none and due_level(register, case).needs_hearing()
}

spec fn awaits_decision(register: Register, case: Case, today: Date) -> Bool {
  awaits_committee(register, case)
    and booking_stands(register, case, today)
    and case.hearing is some(date)
    and date <= today
}

// The case is awaiting a hearing that was announced by letters, and not by a continuance.
spec fn awaits_hearing_by_letter(register: Register, case: Case, today: Date) -> Bool {
  awaits_committee(register, case)
    and booking_stands(register, case, today)
    and not is_continued(case)
    and case.hearing is some(date)
    and today < date
}

// The owner is on the notice list, and a letter that's mailed today leaves them the full period.
spec fn can_write_again(register: Register, case: Case, owner: OwnerId, today: Date) -> Bool {
  awaits_hearing_by_letter(register, case, today)
    and owns_land_in_range(register, case, owner)
    and case.hearing is some(date)
    and date.day_number() - today.day_number() > due_rule(register, case).days
}

// The booking stands on a hearing whose day has ended, or on a continuance.
spec fn rests_on_record(register: Register, case: Case, today: Date) -> Bool {
  awaits_committee(register, case)
    and booking_stands(register, case, today)
    and (is_day_on_record(case, today) or is_continued(case))
}

// It has the case's work and level as they stand, and the owners on the first session's list.
spec fn is_as_it_stands(register: Register, case: Case, heard: Heard) -> Bool {
  heard.work == case.current.work
    and heard.level == due_level(register, case)
    and if is_continued(case) and case.continuances.last() is some(latest) {
      heard.owners == latest.heard.owners
    } else {
      every owner: OwnerId {
        heard.owners.has(owner) == owns_land_in_range(register, case, owner)
      }
    }
}

// The session that the letters announced, for a case that's booked for `booked`.
spec fn first_session(case: Case, booked: Date) -> Date {
  case.continuances.first_where(link => is_since_letters(case, link))?.from else booked
}

spec fn can_go_on_at(register: Register, case: Case, session: Hearing, today: Date) -> Bool {
  case.hearing is some(held)
    and held < session.date
    and today <= session.date
    and can_seat(register, case, session)
    and session.date.day_number() - first_session(case, held).day_number()
      <= register.longest_continuance
}

// What's recorded of a day's end is true of the records. A closed case is judged as if it were
// open.
spec fn is_true_day_end(register: Register, case: Case, date: Date, day_end: DayEnd) -> Bool {
  was_ready = due_level(register, case).needs_hearing()
    and register.hearings.get(date) is some(hearing)
    and (hearing.is_full_committee or due_level(register, case) != :full)
    and cases.adds_nothing_since(case, date)
    and chain_holds(register, case)
    and is_announced(register, case, hearing)

  match day_end {
    :unheard => not was_ready
    :heard(heard) => was_ready and is_as_it_stands(register, case, heard)
  }
}

// What a plan's stage tells the clerk. Only one of these can be true at a time.
spec fn is_true_stage(register: Register, case: Case, plan: Plan, today: Date) -> Bool {
  is_booked = awaits_committee(register, case) and booking_stands(register, case, today)
  needs_booking = awaits_committee(register, case) and not booking_stands(register, case, today)
  letters_stand = plan.hearing is some(offered) and neighbors_have_notice(register, case, offered)
  match plan.stage {
    :closed => case.decision is not none
    :to_sign => case.decision is none and not due_level(register, case).needs_hearing()
    :waiting => is_booked and case.hearing is some(date) and today < date
    :to_decide => is_booked and case.hearing is some(date) and date <= today
    :first_notices => needs_booking and case.mailings.is_empty()
    :unbooked => needs_booking and not case.mailings.is_empty() and letters_stand
    :fresh_notices => needs_booking and not case.mailings.is_empty() and not letters_stand
  }
}

// The letter has its owner's name and address, and names just their parcels that are in range.
spec fn is_addressed_rightly(register: Register, site: Parcel, feet: Feet, letter: Letter) -> Bool {
  owner = register.owners.get(letter.owner) else return false
  letter.name == owner.name and letter.address == owner.address and every address: Text {
    letter.holdings.has(address) == any _, parcel in register.parcels {
      parcel.owner == letter.owner
        and parcel.address == address
        and outlines.are_within(site.outline, parcel.outline, feet)
    }
  }
}

// It announces just this case, as it now stands, and this hearing, in letters that are rightly
// addressed.
spec fn is_true_mailing(
  register: Register,
  case: Case,
  hearing: Hearing,
  mailing: Mailing,
) -> Bool {
  site = register.parcels.get(case.parcel) else return false
  (work, level) = (case.current.work, due_level(register, case))
  mailing.notice == Notice { work, level, hearing: hearing.date, venue: hearing.venue }
    and mailing.site == site.address
    and mailing.feet == due_rule(register, case).feet
    and every letter in mailing.letters {
      is_addressed_rightly(register, site, mailing.feet, letter)
    }
}

// A booking writes only to owners in range who haven't been told.
spec fn is_due_mailing(register: Register, case: Case, hearing: Hearing, mailing: Mailing) -> Bool {
  is_true_mailing(register, case, hearing, mailing)
    and not mailing.is_resent
    and every letter in mailing.letters {
      owns_land_in_range(register, case, letter.owner)
        and not was_told(register, case, letter.owner, hearing)
    }
}

// It's one letter, mailed today, to this owner, about the hearing that the case is booked for.
spec fn is_replacement(
  register: Register,
  case: Case,
  owner: OwnerId,
  today: Date,
  mailing: Mailing,
) -> Bool {
  case.hearing is some(date)
    and register.hearings.get(date) is some(hearing)
    and is_true_mailing(register, case, hearing, mailing)
    and mailing.is_resent
    and mailing.sent == today
    and mailing.letters.size == 1
    and mailing.letters[0].owner == owner
}
