// Phrases that several screens share.
import locale
import time { Date }
import ../rules/cases { Case, Continuance }
import ../rules/hearings { Hearing }
import ../rules/notices
import ../rules/register { Plan, Register, Stage }
import ../rules/review { Level, Listing, Work }

pub fn work_summary(all_work: [Work]) -> Text { all_work.map(work => work.name).join("; ") }

pub fn work_in_full(work: Work) -> Text {
  if work.details.is_empty() { work.name } else { "{work.name} ({work.details})" }
}

pub fn status(case: Case, stage: Stage) -> Text { case.decision?.outcome.label else stage.label }

// Which piece of work sets a case's level, and which column of the table that comes from.
pub fn level_cause(register: Register, case: Case, level: Level) -> Text {
  listing = register.site_of(case).listing
  strictest =
    case.current.work.first_where(it => review.level_of(it, listing, register.kinds) == level)
  work = strictest else return ""
  kind = register.kinds.get(work.kind) else return "{work.name}: not in the table"
  touched = listing.features.first_where(it => kind.touches.has(it.element))
  if touched is some(feature) and kind.usual_level(listing.significance) != level {
    return "{work.name}: touches the protected {feature.element.label.lower_ascii()}"
  }

  "{work.name}: on a {listing.significance.label.lower_ascii()} property"
}

pub fn hearing_terms(case: Case, plan: Plan, hearing: Hearing, today: Date) -> Text {
  if case.continuance() is some(continuance) and not plan.needs_booking() {
    return continued_from(continuance)
  }

  terms = booking_terms(case.hearing == hearing.date, plan.owed.is_empty())
  if plan.owed.is_empty() { return terms }
  "{terms} if letters go out {mailing_deadline(plan, hearing, today)}"
}

fn continued_from(continuance: Continuance) -> Text {
  "Continued from {locale.date(continuance.from, :month_and_day)}"
}

table booking_terms(is_booked: Bool, are_all_told: Bool) -> Str {
  true  | true  => "Booked, with full notice"
  true  | false => "Still possible"
  false | _     => "Earliest eligible"
}

// What the clerk has to do next, or how the case ended.
pub fn next_step(case: Case, plan: Plan, today: Date) -> Text {
  if case.decision is some(decision) {
    return "{decision.level.label}, closed on {locale.date(decision.date)}. {decision.note}".trim()
  }

  if plan.level == :exempt {
    return "This work needs no review. Record it to close the case."
  }

  if plan.level == :staff { return "A staff signature is all that this work needs." }
  hearing =
    plan.hearing else return "No hearing on the calendar can take this case. Schedule another."
  day = locale.date(hearing.date, :month_and_day)
  match plan.stage {
    :waiting if case.continuance() is some(continuance) =>
      "{continued_from(continuance)} to the {day} hearing, which needs no letters."
    :waiting => "Every owner in range has notice of the {day} hearing."
    :to_decide => "Record what the committee decided on {day}."
    :unbooked => "The letters already mailed cover the {day} hearing."
    else => {
      deadline = mailing_deadline(plan, hearing, today)
      "Mail {letter_count(plan.owed.size)} {deadline} to make the {day} hearing."
    }
  }
}

// A case's own page first says what became of a date that it can no longer rely on.
pub fn next_step_in_full(case: Case, plan: Plan, today: Date) -> Text {
  step = next_step(case, plan, today)
  if plan.stage != :fresh_notices { return step }
  booked = case.hearing else return step
  day = locale.date(booked, :month_and_day)
  if booked < today { return "It can't be decided on the {day} hearing. {step}" }
  if case.continuance() is not none { return "The continuance to {day} has lapsed. {step}" }
  step
}

fn mailing_deadline(plan: Plan, hearing: Hearing, today: Date) -> Text {
  request = plan.request else panic("a case that's offered a hearing needs one")
  last_day = notices.last_day_to_mail(hearing.date, request.rule.days)
    else panic("a hearing that's offered leaves time to mail")
  if last_day == today { "today" } else { "by {locale.date(last_day, :month_and_day)}" }
}

pub fn letter_count(count: Int) -> Text { count.with_noun("letter", "letters") }

pub fn body(hearing: Hearing) -> Text {
  if hearing.is_full_committee { "Full committee" } else { "Regular session" }
}

pub fn seats(register: Register, hearing: Hearing) -> Text {
  taken = register.cases.count((_, case) => case.has_seat_on(hearing.date))
  "{taken} of {hearing.seats} booked"
}

pub fn protected_elements(listing: Listing) -> Text {
  listing.features.map(it => it.element.label.lower_ascii()).join(", ")
}

pub fn listing_summary(listing: Listing) -> Text {
  if listing.features.is_empty() {
    return "{listing.significance.label}. No protected features."
  }

  "{listing.significance.label}. Protected: {protected_elements(listing)}."
}
