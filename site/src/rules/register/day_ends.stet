// Keeping how each hearing's day ended, so that later changes to the records can't alter it.
part of register

// Notes how the day ended for each case whose hearing is over. The page needn't be open at
// midnight: if this comes before every change, the records are still as that day left them.
pub fn Register.end_days(edit self, today: Date) {
  for id in @cases.keys() {
    day_end = @day_end_of(@cases[id], today)
    @cases[id].day_end = day_end
  }
}

// A closed case doesn't wait for midnight, since it goes by how it stood when it was closed.
fn Register.day_end_of(self, case: Case, today: Date) -> DayEnd? {
  date = try case.hearing
  if case.is_open() and date >= today { return none }
  if case.day_end is some(kept) { return kept }

  plan = @plan(Case { ..case, decision: none }, date)
  if plan.stage == :to_decide and plan.request is some(request) {
    return :heard(Heard { work: request.work, level: request.level, owners: request.owners })
  }

  :unheard
}
