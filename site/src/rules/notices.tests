import ./review { KindId }

const porch = Work { kind: KindId(1), name: "Replace a porch", details: "In cedar" }
const fence = Work { kind: KindId(2), name: "Build a fence", details: "" }
const ada = OwnerId(1)
const site = "14 Elm"

fn march(day: Int) -> Date { Date { year: 2027, month: 3, day } }

const announced = Notice {
  work: [porch, fence],
  level: :hearing,
  hearing: march(16),
  venue: "Town Hall",
}

fn mailed(day: Int, notice: Notice, owner: OwnerId = ada) -> Mailing {
  letter = Letter { owner, name: "", address: "", holdings: [] }
  Mailing { sent: march(day), site, feet: 100, notice, letters: [letter] }
}

fn lapse_if(due: Notice) -> Lapse? { lapse(ada, [mailed(1, announced)], site, due, 14) }

test "a letter stands if work is dropped or reordered" {
  expect lapse_if(announced) is none
  expect lapse_if(Notice { ..announced, work: [fence] }) is none
  expect lapse_if(Notice { ..announced, work: [fence, porch] }) is none
}

test "a letter lapses if the work, the level or the hearing goes beyond it" {
  vinyl = Work { ..porch, details: "In vinyl" }
  expect lapse_if(Notice { ..announced, work: [vinyl, fence] }) == :other_work
  expect lapse_if(Notice { ..announced, level: :full }) == :lighter_review
  expect lapse_if(Notice { ..announced, hearing: march(30) }) == :other_hearing
  expect lapse_if(Notice { ..announced, venue: "Library" }) == :other_hearing
}

test "a letter lapses if it names another address" {
  expect lapse(ada, [mailed(1, announced)], "41 Elm", announced, 14) == :other_site
}

test "a letter about one fence doesn't cover a second, even in the same words" {
  two_fences = Notice { ..announced, work: [fence, fence] }
  expect lapse_if(two_fences) == :other_work
  expect lapse(ada, [mailed(1, two_fences)], site, two_fences, 14) is none
  expect lapse(ada, [mailed(1, two_fences)], site, Notice { ..announced, work: [fence] }, 14)
    is none
}

test "a letter stands if the address, the place or the work is only respelled" {
  work: List<Work> = [Work { ..porch, details: "in cedar." }, fence]
  respelled = Notice { ..announced, work, venue: "TOWN HALL." }
  expect lapse(ada, [mailed(1, announced)], "14, elm", respelled, 14) is none
}

test "a second porch is added work however it's spelled, and a kind's name has to match" {
  respelled = Work { ..porch, details: "in cedar." }
  expect lapse_if(Notice { ..announced, work: [porch, respelled] }) == :other_work
  two_porches = mailed(1, Notice { ..announced, work: [porch, respelled] })
  expect lapse(ada, [two_porches], site, Notice { ..announced, work: [porch, porch] }, 14) is none
  expect lapse_if(Notice { ..announced, work: [Work { ..porch, name: "replace a porch" }] })
    == :other_work
}

test "fourteen days' notice needs fourteen whole days in between" {
  expect lapse(ada, [mailed(1, announced)], site, announced, 14) is none
  expect lapse(ada, [mailed(2, announced)], site, announced, 14) == :too_late
}

test "only an owner's own latest letter counts" {
  moved = Notice { ..announced, hearing: march(30) }
  expect lapse(ada, [mailed(1, announced), mailed(2, moved)], site, announced, 14) == :other_hearing
  expect lapse(
    ada,
    [mailed(1, announced), mailed(2, moved, owner: OwnerId(2))],
    site,
    announced,
    14,
  ) is none
  expect lapse(OwnerId(2), [mailed(1, announced)], site, announced, 14) == :never_told
}
