// Keeping how each hearing's day ended, so that later changes to the records can't alter it.
part of register

// Notes how the day ended for each case whose hearing is over. The page needn't be open at
// midnight: if this comes before every change, the records are still as that day left them.
pub fn Register.end_days(edit self, today: Date) {
  for id in @cases.keys() {
    day_end = @day_end_of(@cases[id], today)
    @cases[id].day_end = day_end
  }
}

// A closed case doesn't wait for midnight, since it goes by how it stood when it was closed.
fn Register.day_end_of(self, case: Case, today: Date) -> DayEnd? {
  date = try case.hearing
  if case.is_open() and date >= today { return none }
  if case.day_end is some(kept) { return kept }

  plan = @plan(Case { ..case, decision: none }, date)
  if plan.stage == :to_decide and plan.request is some(request) {
    return :heard(Heard { work: request.work, level: request.level, owners: request.owners })
  }

  :unheard
}

// Undo and Redo bring back a register that may have been put aside before a hearing's day ended.
// That day ended as it did in `present`, the register that this one replaces.
pub fn Register.end_days_as(edit self, present: Register, today: Date) {
  for id in @cases.keys() {
    day_end = carried_day_end(@cases[id], present.cases.get(id), today)
    @cases[id].day_end = day_end
  }
}

fn carried_day_end(case: Case, present: read Case?, today: Date) -> DayEnd? {
  if case.day_end is some(kept) { return kept }
  date = try case.hearing
  now = try present

  // If the whole register was replaced, that id may belong to some other case.
  is_same_case = now.parcel == case.parcel and now.filed() == case.filed()
  if date >= today or not case.is_open() or not is_same_case { return none }
  if now.hearing == date and now.mailings == case.mailings { now.day_end } else { :unheard }
}
