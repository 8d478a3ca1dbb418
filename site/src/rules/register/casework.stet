// The steps of a case, from filing to decision.
part of register

pub fn Register.file(
  edit self,
  parcel: ParcelId,
  applicant: Str,
  work: [Work],
  today: Date,
) -> CaseId {
  claim every id, case in old @cases { @cases.get(id) == case }

  if not @parcels.has(parcel) { fail Refusal.missing }
  if work.is_empty() { fail Refusal.no_work }

  id = CaseId(@cases.size + 1)
  @cases[id] = Case { parcel, applicant, current: Version { date: today, work } }
  id
}
