// Recording letters on the terms that the clerk was shown, which another tab may have changed.
part of register

// `owed` are the owners whose letters the clerk is asked to mail.
pub data Offer { id: CaseId, case: Case, hearing: Hearing, owed: List<OwnerId> }

// The case, the hearing and the owners who lack notice are as they were, though a day may have
// ended.
spec fn is_as_offered(register: Register, offer: Offer) -> Bool {
  register.cases.get(offer.id) is some(case)
    and case == Case { ..offer.case, day_end: case.day_end }
    and register.hearings.get(offer.hearing.date) == offer.hearing
    and every owner: OwnerId {
      offer.owed.has(owner)
        == (owns_land_in_range(register, case, owner)
          and not was_told(register, case, owner, offer.hearing))
    }
}

pub fn Offer.accept(self, edit register: Register, today: Date) {
  // It's refused if what the clerk was asked about has changed, and for no other change.
  claim succeeds
    == (is_as_offered(old register, self)
      and (old register).cases.get(@id) is some(was)
      and awaits_committee(old register, was)
      and is_eligible(old register, was, @hearing, today))

  claim if fails { identical(register, old register) }

  // No letter goes on the record that the clerk wasn't asked to mail.
  claim if succeeds and register.cases.get(@id) is some(now) and now.mailings != @case.mailings {
    now.mailings.last() is some(added)
      and now.mailings == @case.mailings + [added]
      and (added.notice.work, added.notice.venue) == (@case.current.work, @hearing.venue)
      and every letter in added.letters { @owed.has(letter.owner) }
  }

  case = register.open_case(@id)
  hearing = register.hearings.get(@hearing.date) else fail Refusal.not_eligible
  register.refuse_if_changed(:case(@id, @case), refusal: :offer_changed)
  register.refuse_if_changed(:hearing(@hearing), refusal: :offer_changed)

  request = register.request(case) else fail Refusal.not_eligible
  owed = request.owed(hearing)
  if owed.any(it => not @owed.has(it)) or @owed.any(it => not owed.has(it)) {
    fail Refusal.offer_changed
  }

  register.book(@id, @hearing.date, today)
}

// `letter` is the one that the clerk is asked to send again.
pub data LetterOffer { id: CaseId, case: Case, letter: Letter }

pub fn LetterOffer.accept(self, edit register: Register, today: Date) {
  due = register.replacement(@id, @letter.owner, today)
  register.refuse_if_changed(:case(@id, @case), refusal: :letter_changed)
  if due.letters[0] != @letter { fail Refusal.letter_changed }
  register.send_again(@id, @letter.owner, today)
}
