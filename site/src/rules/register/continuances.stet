// Carrying a hearing over to a later session, on the committee's announcement and with no letters.
part of register

// Why the case's hearing can't go on at this session, or none if it can.
pub fn Register.bar_to_continuing(self, case: Case, session: Hearing, today: Date) -> Obstacle? {
  held = case.hearing else return :not_later
  first = case.chain().first()?.from else held
  if session.date < today { return :past }
  if session.date <= held { return :not_later }
  if not session.may_hear(@level_of(case)) { return :wrong_body }
  if session.date.day_number() - first.day_number() > @longest_continuance { return :beyond_limit }
  if @slot(case, session).taken >= session.seats { return :no_room }
  none
}

pub fn Register.continue_hearing(edit self, id: CaseId, to: Date, reason: Str, today: Date) {
  var case = @open_case(id)
  heard = @plan(case, today).as_heard() else fail Refusal.none_held
  from = case.hearing else fail Refusal.none_held
  session = @hearings.get(to) else fail Refusal.not_eligible
  if @bar_to_continuing(case, session, today) is not none { fail Refusal.not_eligible }

  case.continuances.push(Continuance {
    date: today,
    from,
    to,
    venue: session.venue,
    reason,
    heard: case.heard_by(today) else heard,
    amendments_before: case.earlier.size,
    mailings_before: case.mailings.size,
    reopenings_before: case.reopenings.size,
  })

  case.hearing = to
  case.day_end = none
  @cases[id] = case
}
