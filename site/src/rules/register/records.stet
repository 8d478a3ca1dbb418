// Keeping the owners, parcels, table and calendar. A `save` with no id adds a record.
part of register

fn is_same_owner(a: Owner, b: Owner) -> Bool {
  spelling.owner_key(a.name) == spelling.owner_key(b.name)
    and spelling.owner_key(a.address) == spelling.owner_key(b.address)
}

pub fn Register.save_owner(edit self, id: OwnerId?, owner: Owner) -> OwnerId {
  claim if fails { identical(self, old self) } else { @owners.get(result) == owner }
  claim if succeeds {
    if id is none { Int(result) > old @last_id } else { id == result }
  }

  claim if succeeds {
    every other: OwnerId {
      other == result or @owners.get(other) == (old @owners).get(other)
    }
  }

  if id is some(known) and not @owners.has(known) { fail Refusal.missing }
  if @owners.any((other_id, other) => id != other_id and is_same_owner(other, owner)) {
    fail Refusal.same_owner
  }

  saved = id else OwnerId(@new_id())
  @owners[saved] = owner
  saved
}

pub fn Register.remove_owner(edit self, id: OwnerId) {
  claim every other: OwnerId {
    @owners.get(other) == if succeeds and other == id { none } else { (old @owners).get(other) }
  }

  if @parcels.any((_, parcel) => parcel.owner == id) { fail Refusal.owns_land }
  @owners.retain((other, _) => other != id)
}

pub fn Register.save_parcel(edit self, id: ParcelId?, parcel: Parcel) -> ParcelId {
  claim if fails { identical(self, old self) } else { @parcels.get(result) == parcel }
  claim if succeeds {
    if id is none { Int(result) > old @last_id } else { id == result }
  }

  claim if succeeds {
    every other: ParcelId {
      other == result or @parcels.get(other) == (old @parcels).get(other)
    }
  }

  if id is some(known) and not @parcels.has(known) { fail Refusal.missing }
  if not @owners.has(parcel.owner) { fail Refusal.missing }
  if not outlines.is_simple(parcel.outline) { fail Refusal.tangled_outline }

  saved = id else ParcelId(@new_id())
  @parcels[saved] = parcel
  saved
}

pub fn Register.remove_parcel(edit self, id: ParcelId) {
  claim every other: ParcelId {
    @parcels.get(other) == if succeeds and other == id { none } else { (old @parcels).get(other) }
  }

  if @cases.any((_, case) => case.parcel == id) { fail Refusal.has_cases }
  @parcels.retain((other, _) => other != id)
}

fn Register.is_applied_for(self, id: KindId) -> Bool {
  @cases.any((_, case) => case.current.work.any(work => work.kind == id))
}

// A case can list work from a row that this register never had, and that id is passed over. See
// `no_row` in review.stet for the other ways that work is kept to its own row.
fn Register.new_kind_id(edit self) -> KindId {
  var id = @last_id + 1
  while @is_applied_for(KindId(id)) { id += 1 }

  @last_id = id
  KindId(id)
}

pub fn Register.save_kind(edit self, id: KindId?, kind: WorkKind) -> KindId {
  claim if fails { identical(self, old self) } else { @kinds.get(result) == kind }
  claim if succeeds {
    if id is none { Int(result) > old @last_id } else { id == result }
  }

  claim if succeeds {
    every other: KindId {
      other == result or @kinds.get(other) == (old @kinds).get(other)
    }
  }

  if id is some(known) and not @kinds.has(known) { fail Refusal.missing }

  saved = id else @new_kind_id()
  @kinds[saved] = kind
  saved
}

pub fn Register.remove_kind(edit self, id: KindId) {
  claim every other: KindId {
    @kinds.get(other) == if succeeds and other == id { none } else { (old @kinds).get(other) }
  }

  if @is_applied_for(id) { fail Refusal.kind_in_use }
  @kinds.retain((other, _) => other != id)
}

// The calendar has this hearing, and is as it was on every other day.
spec fn sets_only(hearing: Hearing, was: Register, now: Register) -> Bool {
  every date: Date {
    now.hearings.get(date)
      == if date == hearing.date { some(hearing) } else { was.hearings.get(date) }
  }
}

pub fn Register.add_hearing(edit self, hearing: Hearing) {
  claim succeeds == not (old @hearings).has(hearing.date)
  claim if fails { identical(self, old self) } else { sets_only(hearing, old self, self) }

  if @hearings.has(hearing.date) { fail Refusal.day_taken }
  @hearings[hearing.date] = hearing
}

pub fn Register.change_hearing(edit self, hearing: Hearing) {
  claim succeeds
    == ((old @hearings).has(hearing.date)
      and seats_taken(old @cases, hearing.date) <= hearing.seats)
  claim if fails { identical(self, old self) } else { sets_only(hearing, old self, self) }

  if not @hearings.has(hearing.date) { fail Refusal.missing }
  if seats_taken(@cases, hearing.date) > hearing.seats { fail Refusal.too_few_seats }
  @hearings[hearing.date] = hearing
}

// The cases on its agenda go back to waiting for a hearing.
pub fn Register.cancel_hearing(edit self, date: Date) {
  claim every other: Date {
    @hearings.get(other)
      == if succeeds and other == date { none } else { (old @hearings).get(other) }
  }

  claim every id, was in old @cases { was.hearing == date or @cases.get(id) == was }

  if @cases.any((_, case) => case.hearing == date and not case.is_open()) {
    fail Refusal.already_used
  }

  if @cases.any((_, case) => case.continuances.any(it => it.from == date)) {
    fail Refusal.continued_from
  }

  for _, edit case in @cases {
    if case.hearing == date { case.end_booking() }
  }

  // No other agenda changes.
  prove every other: Date {
    other == date or seats_taken(@cases, other) == seats_taken(old @cases, other)
  }

  @hearings.retain((other, _) => other != date)
}
