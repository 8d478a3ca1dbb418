// A dialog or a question holds a record as it was when it opened. If another tab has changed that
// record since, acting on it could reverse the change, or record what the clerk wasn't shown.
part of register

// A record as the clerk was shown it.
pub type Seen =
  | owner(OwnerId, Owner?)
  | row(KindId, WorkKind)
  | hearing(Hearing)
  | case(CaseId, Case)

// Removing a record changes it too, except for a row of the table. That's left to `save_kind`,
// which refuses it as no longer in the register.
fn Register.is_still_as(self, seen: Seen) -> Bool {
  match seen {
    :owner(id, owner) => @owners.get(id) == owner
    :row(id, row) => not @kinds.has(id) or @kinds.get(id) == row
    :hearing(hearing) => @hearings.get(hearing.date) == hearing
    :case(id, case) => @cases.get(id) is some(now) and without_day_end(now) == without_day_end(case)
  }
}

// A midnight can note how a hearing's day ended, and that's no tab's doing.
fn without_day_end(case: Case) -> Case { Case { ..case, day_end: none } }

pub fn Register.refuse_if_changed(self, seen: Seen, refusal: Refusal = :changed) {
  if not @is_still_as(seen) { fail refusal }
}
