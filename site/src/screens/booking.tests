import json
import test_tabs { css, open_tab, wait }
import time { Date }
import ../helpers { continue_to, history, next_step, open_sample_at, sell, wait_until }
import ../rules/hearings { Hearing }
import ../rules/outlines
import ../rules/parcels { Owner, Parcel }
import ../rules/review { KindId, Listing, Work }
import ../sample/sample

with test_tabs

// Within 100 feet of 52 Mill Street are 50, 54 and 56 Mill, and the green. Pruitt owns 52 and 54.
test "mailing the notices books the earliest hearing, and that's saved" {
  tab = open_tab("/cases/6")
  expect tab.is_visible("Mail 4 letters by Mar 8 to make the Mar 23 hearing.")
  expect tab.is_visible("For letters mailed today, the 14-day notice period runs through Mar 15.")
  tab.click("Mail 4 letters")
  tab.click("Record and book")
  tab.reload()
  expect tab.is_visible("Every owner in range has notice of the Mar 23 hearing.")
  expect tab.texts(css(".verdict"))[..3] == ["Inside the notice period", "Booked", "Book Apr 6"]
  expect tab.texts(css(".choices small"))[..2]
    == ["Regular session · 2 of 3 booked", "Full committee · 1 of 3 booked"]
}

test "the clerk is given the last day to mail, which is called today only on that day" {
  (day, expected) = each(
    ("2027-03-01", "Mail 4 letters by Mar 8 to make the Mar 23 hearing."),
    ("2027-03-08", "Mail 4 letters today to make the Mar 23 hearing."),
    ("2027-03-09", "Mail 4 letters by Mar 22 to make the Apr 6 hearing."),
  )
  expect open_sample_at(day, "/cases/6").is_visible(expected) and open_tab("/").is_visible(expected)
}

test "a demolition is offered only to the full committee, after thirty days" {
  tab = open_tab("/cases/5")
  regular = "Not the full committee"
  expect tab.texts(css(".verdict"))
    == [regular, "Inside the notice period", regular, "Book Apr 20", regular, "Book May 18"]
}

test "a hearing stops being offered overnight, even while its question is on the screen" {
  late = open_sample_at("2027-03-08 23:59", "/cases/6")
  late.click("Book Mar 23")
  wait(2m)
  late.click("Record and book")
  expect late.is_visible("That hearing can't take this case any more.")
  expect late.is_visible("Mail 4 letters by Mar 22 to make the Apr 6 hearing.")
}

test "a reopened case is booked again on the letters that it already has" {
  tab = open_tab("/cases/4")
  tab.click("Withdraw")
  tab.click("Close the case")
  tab.click("Reopen")
  expect next_step(tab)
    == ["Hearing to book", "The letters already mailed cover the Mar 9 hearing."]
  expect tab.texts(css(".findings dd"))[4..] == ["Mar 9, 2027", "Earliest eligible"]
  tab.click("Book the hearing")
  expect tab.is_visible("Awaiting hearing")
  expect history(tab) == ["Filed", "Mailed 9 letters", "Withdrawn", "Reopened"]
}

// Ann was told of March 30. The case was moved to March 9 with a letter to her buyer alone, and
// then the sale fell through.
fn after_a_failed_sale() -> Text {
  var register = sample.blank()
  mailed = Date { year: 2027, month: 2, day: 20 }
  (sooner, later) = (Date { ..mailed, month: 3, day: 9 }, Date { ..mailed, month: 3, day: 30 })
  for date in [sooner, later] {
    register.add_hearing(Hearing { date, venue: "Hall", seats: 3, is_full_committee: false })
  }

  farm = Parcel {
    address: "1 Lone Road",
    description: "",
    owner: register.save_owner(none, Owner { name: "Ann", address: "Box 1" }),
    listing: Listing { significance: :contributing, features: [] },
    outline: outlines.rectangle(0, 0, 50, 100),
  }

  buyer = register.save_owner(none, Owner { name: "Bo", address: "Box 2" })
  parcel = register.save_parcel(none, farm)
  chimney = Work { kind: KindId(9), name: "Remove a chimney", details: "" }
  id = register.file(parcel, "Ann", [chimney], mailed)
  register.book(id, later, mailed)
  _ = register.save_parcel(parcel, Parcel { ..farm, owner: buyer })
  register.book(id, sooner, mailed)
  _ = register.save_parcel(parcel, farm)
  json.encode(register)
}

test "a hearing isn't shown as booked when the letters that stand are about another" {
  tab = open_tab("/")
  tab.store(:unsent, "register", after_a_failed_sale())
  expect tab.texts(css("tbody .stage")) == ["Hearing to book"]
  expect not tab.has_text(css("tbody"), "Mar 9")
  tab.visit("/cases/1")
  expect tab.texts(css(".verdict")) == ["Inside the notice period", "Book Mar 30"]
  tab.click("Book Mar 30")
  tab.click("Cases")
  expect tab.has_text(css("tbody"), "Mar 30")
}

test "the letters to print are about the hearing that's booked" {
  tab = open_tab("/")
  tab.store(:unsent, "register", after_a_failed_sale())
  tab.visit("/cases/1")
  tab.click("Book Mar 30")
  tab.click("Print the letters")
  expect tab.texts(css("address strong")) == ["Ann"]
  expect tab.has_text(css(".letter"), "March 30, 2027")
}

test "a booking can be declined, undone and redone" {
  tab = open_tab("/cases/6")
  tab.click("Book Apr 6")
  tab.click("Cancel")
  expect tab.is_visible("Notices to mail") and tab.is_disabled("Undo")
  tab.click("Book Apr 6")
  tab.click("Record and book")
  tab.click("Undo")
  expect tab.is_visible("Notices to mail")
  tab.click("Redo")
  expect tab.is_visible("Every owner in range has notice of the Apr 6 hearing.")
}

test "Undo says so when it takes back a mailing that isn't on the screen" {
  tab = open_tab("/cases/6")
  tab.click("Book Apr 6")
  tab.click("Record and book")
  tab.click("Parcels")
  tab.click("Add parcel")
  tab.click("Add a corner")
  tab.click("Undo")
  expect tab.is_visible("Undone: Booked for April 6, 2027.")
  expect tab.is_visible("Notices are now due for HD-2027-006.")
}

test "Undo can't erase what another tab has done" {
  (first, second) = (open_tab("/cases/6"), open_tab("/cases/6"))
  first.click("Book Apr 6")
  first.click("Record and book")
  second.click("Book May 4")
  second.click("Record and book")
  expect first.is_visible("Every owner in range has notice of the May 4 hearing.")
  expect first.is_disabled("Undo")
}

test "moving a booked case asks first, since everyone needs another letter" {
  tab = open_tab("/cases/4")
  tab.click("Book Mar 23")
  expect tab.is_visible("Record 9 letters as mailed today?") and tab.is_disabled("Undo")
}

test "when two tabs go for the last seat, one gets it, and the other records no letters" {
  first = open_tab("/hearings")
  first.click("Edit Apr 20, 2027")
  first.type("Cases it can hear", "1")
  first.click("Save hearing")
  first.visit("/cases/5")
  second = open_tab("/cases/6")
  first.click("Book Apr 20")
  second.click("Book Apr 20")
  first.click("Record and book")
  second.click("Record and book")
  expect first.is_visible("Every owner in range has notice of the Apr 20 hearing.")
  expect second.is_visible("That hearing can't take this case any more.")
  expect second.texts(css(".verdict"))[3] == "Agenda is full"
  expect history(second) == ["Filed"]
}

const out_of_date = "changed in another tab, so nothing was recorded."

test "a booking's question can't end a continuance that was recorded after it was asked" {
  set_time_limit(120s)
  tab = open_tab("/cases/3")
  tab.click("Book Mar 23")
  continue_to(open_tab("/cases/3"), "Apr 6")
  tab.click("Record and book")
  expect next_step(tab)[1] == "Continued from Feb 23 to the Apr 6 hearing, which needs no letters."
  expect history(tab) == ["Filed", "Mailed 11 letters", "Continued"]
  expect tab.has_text(css(".toast"), out_of_date)
}

test "a case that's amended meanwhile is booked only after a new question" {
  set_time_limit(120s)
  (tab, other) = (open_tab("/cases/6"), open_tab("/cases/6/amend"))
  tab.click("Book Apr 20")
  expect tab.is_visible("Record 4 letters as mailed today?")
  for step in ["Add Demolish a building", "Save amendment"] { other.click(step) }

  tab.click("Record and book")
  expect history(tab) == ["Filed", "Amended"]
  tab.click("Book Apr 20")
  expect tab.is_visible("Record 7 letters as mailed today?")
  tab.click("Record and book")
  expect history(tab) == ["Filed", "Amended", "Mailed 7 letters"]
}

test "a sale meanwhile stops a booking only if it's in range" {
  set_time_limit(120s)
  (house, step) = each(
    ("50", "Mail 4 letters by Mar 8 to make the Mar 23 hearing."),
    ("13", "Every owner in range has notice of the Mar 23 hearing."),
  )
  tab = open_tab("/cases/6")
  tab.click("Mail 4 letters")
  sell(open_tab("/"), house)
  tab.click("Record and book")
  expect next_step(tab)[1] == step
  expect tab.is_visible("Mailed 4 letters") == (house == "13")
}

test "a midnight while the question is open isn't another tab's change" {
  set_time_limit(120s)
  tab = open_sample_at("2027-03-09 23:59", "/cases/4")
  tab.click("Book Apr 6")
  wait_until("2027-03-10 00:01")
  tab.click("Record and book")
  expect tab.texts(css(".history li"))[2..]
    == ["Mailed 9 letters For the Apr 6, 2027 hearing Mar 10, 2027"]
}
