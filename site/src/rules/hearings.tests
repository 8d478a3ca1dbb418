import ./notices { Letter }

fn march(day: Int) -> Date { Date { year: 2027, month: 3, day } }

fn slot(day: Int, taken: Int = 0, is_full_committee: Bool = false) -> Slot {
  Slot { hearing: Hearing { date: march(day), venue: "Hall", seats: 2, is_full_committee }, taken }
}

fn unannounced(level: Level = :hearing) -> Request {
  rule = NoticeRule { feet: 100, days: 14 }
  Request { site: "", work: [], level, rule, owners: [OwnerId(1), OwnerId(2)], mailings: [] }
}

// These owners were told on March 1 of the hearing on March 16.
fn announced_to(owners: [Int]) -> Request {
  letters = owners.map(id => Letter { owner: OwnerId(id), name: "", address: "", holdings: [] })
  notice = unannounced().notice_for(slot(16).hearing)
  mailing = Mailing { sent: march(1), site: "", feet: 100, notice, letters }
  Request { ..unannounced(), mailings: [mailing] }
}

test "no hearing is offered until the day after the notice period ends" {
  expect unannounced().obstacle(slot(15), march(1)) == :too_soon
  expect unannounced().obstacle(slot(16), march(1)) is none
}

test "the earliest hearing has room and the right members, in whatever order they're listed" {
  slots = [slot(30, is_full_committee: true), slot(9), slot(23, taken: 1), slot(16, taken: 2)]
  expect unannounced().earliest(slots, march(1))?.date == march(23)
  expect unannounced(level: :full).earliest(slots, march(1))?.date == march(30)
  expect unannounced().earliest(slots, march(16)) is none
  expect unannounced().earliest([], march(1)) is none
}

test "a hearing that everyone was told of stays open until its day is over" {
  expect announced_to([1, 2]).obstacle(slot(16), march(16)) is none
  expect announced_to([1, 2]).obstacle(slot(16), march(17)) == :past
}

test "one owner who wasn't told starts the period again" {
  expect announced_to([1]).owed(slot(16).hearing) == [OwnerId(2)]
  expect announced_to([1]).obstacle(slot(16), march(2)) == :too_soon
}
