// Keeping the owners, parcels, table and calendar.
import ../edges { Point }

test "an owner can't be entered twice, however the name is typed" {
  var register = elm_street()
  expect register.save_owner(none, Owner {
    name: " ANN",
    address: "box  1",
  }) fails Refusal.same_owner

  expect register.save_owner(bo, Owner { name: "Ann", address: "Box 1" }) fails Refusal.same_owner
  expect register.save_owner(ann, Owner { name: "ANN", address: "Box 1" }) == ann
  _ = register.save_owner(none, Owner { name: "Ann", address: "Box 2" })
  expect register.owners.size == 4
}

test "spaces between initials, or one that's pasted from a web page, don't make a second owner" {
  var register = elm_street()
  _ = register.save_owner(none, Owner { name: "J.R. Lund", address: "P.O. Box 9" })
  name = each("J. R. Lund", "J.R.\u{a0}Lund")
  expect register.save_owner(none, Owner { name, address: "P.O. Box 9" }) fails Refusal.same_owner
}

table Gap          | text: Str {
  joined           | ""
  space            | " "
  period           | "."
  period_and_space | ". "
  comma            | ", "
  tab              | "\t"
  no_break         | "\u{a0}"
  thin             | "\u{2009}"
}

fn typed_with(gaps: [Gap; 6]) -> Owner {
  [a, b, c, d, e, f] = gaps.map(gap => gap.text) else panic("there are six gaps")
  Owner { name: "J{a}R{b}Lund{c}", address: "P{d}O{e}Box{f}9" }
}

test "an owner is the same one however their name and address are spaced" (
  first: [Gap; 6],
  second: [Gap; 6],
) {
  var register = elm_street()
  _ = register.save_owner(none, typed_with(first))
  expect register.save_owner(none, typed_with(second)) fails Refusal.same_owner
}

test "a space between two numbers still tells addresses apart" {
  var register = elm_street()
  for address in ["1 23rd St", "12 3rd St", "123rd St"] {
    _ = register.save_owner(none, Owner { name: "Ann", address })
  }

  expect register.owners.size == 6
}

test "a record that another one needs can't be removed" {
  var register = elm_street()
  _ = register.file(site, "Ann", [porch], march(1))
  expect register.remove_owner(cy) fails Refusal.owns_land
  expect register.remove_parcel(site) fails Refusal.has_cases
  expect register.remove_kind(porch.kind) fails Refusal.kind_in_use
  register.remove_parcel(ParcelId(7))
  register.remove_owner(cy)
  register.remove_kind(paint.kind)
  expect (register.owners.size, register.parcels.size, register.kinds.size) == (2, 3, 2)
}

test "a parcel needs a listed owner and an outline that encloses land" {
  var register = elm_street()
  flat = Parcel {
    ..lot(ann, 0),
    outline: [Point { x: 0, y: 0 }, Point { x: 5, y: 0 }, Point { x: 9, y: 0 }],
  }

  expect register.save_parcel(none, flat) fails Refusal.tangled_outline
  expect register.save_parcel(none, lot(OwnerId(99), 0)) fails Refusal.missing
}

test "a day has one hearing, and an application has some work" {
  var register = elm_street()
  expect register.add_hearing(hearing_on(5)) fails Refusal.day_taken
  expect register.file(site, "Ann", [], march(1)) fails Refusal.no_work
}

test "a form can't bring back a record that was removed while it was open" {
  var register = elm_street()
  register.remove_parcel(ParcelId(7))
  register.remove_owner(cy)
  register.remove_kind(paint.kind)
  register.cancel_hearing(march(5))
  before = copy register
  expect register.save_parcel(ParcelId(7), lot(ann, 200)) fails Refusal.missing
  expect register.file(ParcelId(7), "Cy", [porch], march(1)) fails Refusal.missing
  expect register.save_owner(cy, Owner { name: "Cy", address: "Box 1" }) fails Refusal.missing
  expect register.save_kind(paint.kind, kind(:staff, :staff)) fails Refusal.missing
  expect register.change_hearing(hearing_on(5)) fails Refusal.missing
  expect register == before
}

// An earlier version of the page saved such cases, after Undo had taken their rows away.
test "a new row isn't given an id that a case's work already has" {
  var register = elm_street()
  strays = [11, 12].map(id => Work { kind: KindId(id), name: "Move", details: "" })
  id = register.file(site, "Ann", strays, march(1))
  for _ in strays { _ = register.save_kind(none, kind(:exempt, :exempt)) }

  expect strays.all(work => not register.kinds.has(work.kind))
  expect register.level_of(register.cases[id]) == :full
}
