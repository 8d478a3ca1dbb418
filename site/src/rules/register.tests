import ./edges { Point }
import ./notices { NoticeRule }
import ./review { Feature, Listing }

const ann = OwnerId(1)
const bo = OwnerId(2)
const cy = OwnerId(3)
const site = ParcelId(4)
const paint = Work { kind: KindId(8), name: "Paint", details: "" }
const porch = Work { kind: KindId(9), name: "Porch", details: "" }

fn march(day: Int) -> Date { Date { year: 2027, month: 3, day } }

fn lot(owner: OwnerId, left: Int) -> Parcel {
  features: List<Feature> = [Feature { element: :porch, description: "" }]
  outline = outlines.rectangle(left, 0, left + 50, 100)
  listing = Listing { significance: :contributing, features }
  Parcel { address: "{left} Elm", description: "", owner, listing, outline }
}

fn kind(usual: Level, protected: Level) -> WorkKind {
  WorkKind {
    name: "",
    touches: [:porch],
    non_contributing: usual,
    contributing: usual,
    landmark: usual,
    protected,
  }
}

fn hearing_on(day: Int, seats: Int = 1) -> Hearing {
  Hearing { date: march(day), venue: "Hall", seats, is_full_committee: true }
}

// Ann owns the site, and Bo the next two lots. Cy's is 150 feet off, so only a full review reaches
// it.
fn elm_street() -> Register {
  rules = NoticeRules {
    hearing: NoticeRule { feet: 100, days: 10 },
    full: NoticeRule { feet: 200, days: 15 },
  }

  var register = Register(District { name: "Elm" }, rules)
  for name in ["Ann", "Bo", "Cy"] {
    _ = register.save_owner(none, Owner { name, address: "Box 1" })
  }

  for parcel in [lot(ann, 0), lot(bo, 50), lot(bo, 100), lot(cy, 200)] {
    _ = register.save_parcel(none, parcel)
  }

  for row in [kind(:staff, :staff), kind(:staff, :hearing), kind(:full, :full)] {
    _ = register.save_kind(none, row)
  }

  for day in [5, 15, 25] { register.add_hearing(hearing_on(day)) }

  register
}

test "an owner can't be entered twice, however the name is typed" {
  var register = elm_street()
  expect register.save_owner(none, Owner {
    name: " ANN",
    address: "box  1",
  }) fails Refusal.same_owner

  expect register.save_owner(bo, Owner { name: "Ann", address: "Box 1" }) fails Refusal.same_owner
  expect register.save_owner(ann, Owner { name: "ANN", address: "Box 1" }) == ann
  _ = register.save_owner(none, Owner { name: "Ann", address: "Box 2" })
  expect register.owners.size == 4
}

test "a record that another one needs can't be removed" {
  var register = elm_street()
  _ = register.file(site, "Ann", [porch], march(1))
  expect register.remove_owner(cy) fails Refusal.owns_land
  expect register.remove_parcel(site) fails Refusal.has_cases
  expect register.remove_kind(porch.kind) fails Refusal.kind_in_use
  register.remove_parcel(ParcelId(7))
  register.remove_owner(cy)
  register.remove_kind(paint.kind)
  expect (register.owners.size, register.parcels.size, register.kinds.size) == (2, 3, 2)
}

test "a parcel needs a listed owner and an outline that encloses land" {
  var register = elm_street()
  flat = Parcel {
    ..lot(ann, 0),
    outline: [Point { x: 0, y: 0 }, Point { x: 5, y: 0 }, Point { x: 9, y: 0 }],
  }

  expect register.save_parcel(none, flat) fails Refusal.tangled_outline
  expect register.save_parcel(none, lot(OwnerId(99), 0)) fails Refusal.missing
}

test "a day has one hearing, and an application has some work" {
  var register = elm_street()
  expect register.add_hearing(hearing_on(5)) fails Refusal.day_taken
  expect register.file(site, "Ann", [], march(1)) fails Refusal.no_work
}
