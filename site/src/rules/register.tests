// Elm Street, the small register that the rules' tests start from. Each part's examples are beside
// it in register/, and the slow models are in models/.
import ./notices { NoticeRule }
import ./review { Feature, Listing }

pub const ann = OwnerId(1)
pub const bo = OwnerId(2)
pub const cy = OwnerId(3)
pub const site = ParcelId(4)
pub const paint = Work { kind: KindId(8), name: "Paint", details: "" }
pub const porch = Work { kind: KindId(9), name: "Porch", details: "" }
pub const demolition = Work { kind: KindId(10), name: "Demolish", details: "" }

pub fn march(day: Int) -> Date { Date { year: 2027, month: 3, day } }

pub fn lot(owner: OwnerId, left: Int) -> Parcel {
  features: List<Feature> = [Feature { element: :porch, description: "" }]
  outline = outlines.rectangle(left, 0, left + 50, 100)
  listing = Listing { significance: :contributing, features }
  Parcel { address: "{left} Elm", description: "", owner, listing, outline }
}

pub fn kind(usual: Level, protected: Level) -> WorkKind {
  WorkKind {
    name: "",
    touches: [:porch],
    non_contributing: usual,
    contributing: usual,
    landmark: usual,
    protected,
  }
}

pub fn hearing_on(day: Int, seats: Int = 1) -> Hearing {
  Hearing { date: march(day), venue: "Hall", seats, is_full_committee: true }
}

// Ann owns the site, and Bo the next two lots. Cy's is 150 feet off, so only a full review reaches
// it.
pub fn elm_street() -> Register {
  rules = NoticeRules {
    hearing: NoticeRule { feet: 100, days: 10 },
    full: NoticeRule { feet: 200, days: 15 },
  }

  var register = Register(District { name: "Elm" }, rules)
  for name in ["Ann", "Bo", "Cy"] {
    _ = register.save_owner(none, Owner { name, address: "Box 1" })
  }

  for parcel in [lot(ann, 0), lot(bo, 50), lot(bo, 100), lot(cy, 200)] {
    _ = register.save_parcel(none, parcel)
  }

  for row in [kind(:staff, :staff), kind(:staff, :hearing), kind(:full, :full)] {
    _ = register.save_kind(none, row)
  }

  for day in [5, 15, 25] { register.add_hearing(hearing_on(day)) }

  register
}

pub const first_case = CaseId(1)

// A porch was filed on March 1, and its notices were mailed that day for the 15th.
pub fn with_booked_porch() -> Register {
  var register = elm_street()
  register.book(register.file(site, "Ann", [porch], march(1)), march(15), march(1))
  register
}

pub fn plan_on(
  register: Register,
  day: Int,
  id: CaseId = first_case,
) -> (Stage, Int?, List<OwnerId>) {
  plan = register.plan(register.cases[id], march(day))
  (plan.stage, plan.hearing.map(hearing => Int(hearing.date.day)), plan.owed)
}

pub fn seats_on(register: Register, date: Date) -> Int { seats_taken(register.cases, date) }

// The letters for March 15 announced a porch and some paint, and the paint was dropped on the 2nd.
pub fn with_dropped_paint() -> Register {
  var register = elm_street()
  register.book(register.file(site, "Ann", [porch, paint], march(1)), march(15), march(1))
  register.amend(first_case, [porch], march(2))
  register
}

// The porch's hearing was on March 15, and the register is next changed on the 16th.
pub fn with_heard_porch() -> Register {
  var register = with_booked_porch()
  register.add_hearing(hearing_on(31))
  register.end_days(march(16))
  register
}

pub fn sell_next_door(edit register: Register) {
  _ = register.save_parcel(ParcelId(5), lot(cy, 50))
}

pub fn set_notice(edit register: Register, feet: Int, days: Int) {
  rule = NoticeRule { feet, days }
  register.notice_rules = NoticeRules { hearing: rule, full: rule }
}
