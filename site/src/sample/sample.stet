// The registers that a clerk can start from: a blank one, and a made-up one with cases under way.
import time { Date }
import ../rules/cases { CaseId }
import ../rules/hearings { Hearing }
import ../rules/notices { NoticeRule, NoticeRules }
import ../rules/register { District, Register }
import ../rules/review { Element, Level, Work, WorkKind }
import ./town

const usual_notice = NoticeRules {
  hearing: NoticeRule { feet: 100, days: 14 },
  full: NoticeRule { feet: 200, days: 30 },
}

const usual_table: List<WorkKind> = [
  kind("Repair in kind", Element.all, [:exempt, :exempt, :staff, :staff]),
  kind("Repaint", [:walls, :doors], [:exempt, :exempt, :staff, :staff]),
  kind("Replace a porch", [:porch], [:staff, :staff, :hearing, :hearing]),
  kind("Replace windows", [:windows], [:exempt, :staff, :hearing, :hearing]),
  kind("Replace roofing", [:roof], [:exempt, :staff, :staff, :hearing]),
  kind("Install solar panels", [:roof], [:staff, :staff, :hearing, :hearing]),
  kind("Build a fence", [:fence, :grounds], [:exempt, :staff, :staff, :hearing]),
  kind("Alter a storefront", [:storefront], [:staff, :staff, :hearing, :hearing]),
  kind("Remove a chimney", [:chimney], [:staff, :hearing, :hearing, :full]),
  kind("Build an addition", [:walls, :roof], [:staff, :hearing, :full, :full]),
  kind("Demolish a building", Element.all, [:hearing, :full, :full, :full]),
]

fn kind(name: Str, touches: [Element], levels: [Level; 4]) -> WorkKind {
  [non_contributing, contributing, landmark, protected] = levels
  WorkKind { name, touches, non_contributing, contributing, landmark, protected }
}

// It has a table to adapt, and nothing else.
pub fn blank() -> Register {
  var register = Register(District { name: "Historic District" }, usual_notice)
  for row in usual_table {
    _ = register.save_kind(none, row) catch _ { panic("a new row is never refused") }
  }

  register
}

// Its dates are counted from today, so that there's always a case at each stage but "Hearing to
// book". Withdrawing case 4 and reopening it leads to that one.
pub fn alder_mills(today: Date) -> Register {
  var register = blank()
  register.district = District { name: "Alder Mills Historic District", streets: town.streets }
  last_tuesday = shifted(today, -1 - (today.weekday() - 3).floor_mod(7))
  fill(edit register, last_tuesday) catch refusal {
    panic("the sample broke a rule: {refusal.message}")
  }

  register
}

fn shifted(date: Date, days: Int) -> Date { date.plus_days(days) else date }

fn fill(edit register: Register, last_hearing: Date) {
  town.add_parcels(edit register)
  for fortnight in -2..=6 {
    register.add_hearing(Hearing {
      date: shifted(last_hearing, fortnight * 14),
      venue: "7:00 pm, Town Hall",
      seats: 3,
      is_full_committee: fortnight % 2 == 0,
    })
  }

  add_past_cases(edit register, last_hearing)
  add_current_cases(edit register, last_hearing)
}

fn add_past_cases(edit register: Register, day: Date) {
  windows = work(register, "Replace windows", "Six rear sashes, in wood to match")
  heard = file(edit register, "25 Elm Street", [windows], shifted(day, -52))
  register.book(heard, shifted(day, -28), shifted(day, -49))
  register.decide(heard, :approved, "The old glass is to be reused.", shifted(day, -28))

  roofing = work(register, "Replace roofing", "Gray shingles in place of the old ones")
  signed = file(edit register, "33 Elm Street", [roofing], shifted(day, -33))
  register.decide(signed, :approved, "", shifted(day, -29))

  addition = work(register, "Build an addition", "A one-story kitchen at the rear")
  undecided = file(edit register, "34 Elm Street", [addition], shifted(day, -22))
  register.book(undecided, day, shifted(day, -20))
}

fn add_current_cases(edit register: Register, day: Date) {
  porch = work(register, "Replace a porch", "New deck and rails, in cedar")
  paint = work(register, "Repaint", "Sage green with cream trim")
  waiting = file(edit register, "14 Elm Street", [paint, porch], shifted(day, -8))
  register.book(waiting, shifted(day, 14), shifted(day, -6))

  stack = work(register, "Remove a chimney", "The cracked boiler stack")
  shed = work(register, "Demolish a building", "The coal shed behind the dye house")
  amended = file(edit register, "64 Mill Street", [stack], shifted(day, -7))
  register.book(amended, shifted(day, 14), shifted(day, -5))
  register.amend(amended, [stack, shed], day)

  storefront = work(register, "Alter a storefront", "A wider door, with a ramp")
  _ = file(edit register, "52 Mill Street", [storefront], day)

  stoop = work(register, "Replace a porch", "The front stoop, at the same size")
  _ = file(edit register, "44 Mill Street", [stoop], shifted(day, 1))
}

fn work(register: Register, name: Str, details: Str) -> Work {
  found = register.kinds.keys().first_where(id => register.kinds[id].name == name)
  Work { kind: found else panic("the table has no {name}"), name, details }
}

fn file(edit register: Register, address: Str, all_work: [Work], date: Date) -> CaseId {
  found = register.parcels.keys().first_where(id => register.parcels[id].address == address)
  parcel = found else panic("the town has no {address}")
  applicant = copy register.owner_of(register.parcels[parcel]).name
  register.file(parcel, applicant, all_work, date)
}
