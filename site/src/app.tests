// In page tests, today is Monday, March 1, 2027.
import json
import test_tabs { css, open_tab, role }
import time
import ./helpers { next_step, notice_list, reopen_at }
import ./rules/outlines
import ./rules/parcels { Owner, Parcel }
import ./rules/review { KindId, Listing, Work }
import ./sample/sample

with test_tabs

// The sample's hearings are on Tuesdays, so each day of the week finds them differently placed.
test "README.md's example runs as shown on any day" {
  set_time_limit(120s)
  tab = reopen_at(open_tab("/setup"), "2027-03-0{each(1..=7)}", "/")
  findings = css(".findings dt + dd")
  tab.click("New application")
  tab.type("Property", "13 Elm")
  tab.press("enter")
  for step in ["Add Remove a chimney", "File application"] { tab.click(step) }

  expect tab.texts(findings)[..2] == ["Public hearing", "6 owners"] and notice_list(tab).size == 6
  expect tab.has_text(css(".findings"), "Earliest eligible")
  for step in ["Mail 6 letters", "Record and book"] { tab.click(step) }

  expect next_step(tab)[0] == "Awaiting hearing"
  tab.click("Print the letters")
  expect tab.count(css(".letter")) == 6
  tab.back()
  for step in ["Amend", "Add Demolish a building"] { tab.click(step) }

  expect next_step(tab)[0] == "Fresh notices needed"
  expect tab.texts(findings)[..2] == ["Full committee", "9 owners"]
  tab.click("Save amendment")
  expect tab.is_enabled("Mail 9 letters")
}

test "the cases that need the clerk come first" {
  tab = open_tab("/")
  expect tab.texts(css("tbody .stage")) == [
    "Fresh notices needed",
    "Notices to mail",
    "Decision to record",
    "Ready to sign",
    "Awaiting hearing",
    "Approved",
    "Approved",
  ]
  expect tab.texts(css("tbody .level")) == [
    "Full committee", "Public hearing", "Public hearing", "Staff review", "Public hearing",
    "Public hearing", "Staff review",
  ]
}

test "a case's hearing is listed only while its notices stand" {
  dates = open_tab("/").texts(css("tbody td")).filter(cell => cell.ends_with(", 2027"))
  expect dates == ["Feb 23, 2027", "Mar 9, 2027", "Jan 26, 2027"]
}

test "the map draws every parcel, and pins each open case on its own" {
  tab = open_tab("/")
  expect tab.count(css(".lot")) == 37
  expect tab.texts(css(".pin")) == ["4", "7", "3", "6", "5"]

  // Case 4 is at 14 Elm Street, which runs from 130, 215 to 220, 345.
  expect tab.attribute(css(".pin.stage-waiting"), "transform") == "translate(175 288)"
}

// A thousand lots of 60 by 120 feet, in 25 rows, with twenty cases that need a hearing.
fn large_district() -> Text {
  var register = sample.blank()
  listing = Listing { significance: :contributing, features: [] }
  chimney = Work { kind: KindId(9), name: "Remove a chimney", details: "" }
  for lot in 0..1000 {
    (left, top) = (lot % 40 * 60, lot / 40 * 120)
    outline = outlines.rectangle(left, top, left + 60, top + 120)
    owner = register.save_owner(none, Owner { name: "Owner {lot}", address: "Box {lot}" })
    id = register.save_parcel(none, Parcel {
      address: "{lot} Long Road",
      description: "",
      owner,
      listing,
      outline,
    })

    if lot % 50 == 45 { _ = register.file(id, "", [chimney], time.date(Clock.now())) }
  }

  json.encode(register)
}

test "a district of a thousand parcels works" {
  set_time_limit(120s)
  tab = open_tab("/")
  tab.store(:unsent, "register", large_district())
  expect tab.is_visible("20 open cases")
  tab.click(css(".row-link", text: "45 Long Road"))

  // That's two lots to each side, in its own row and the next each way.
  expect tab.is_visible("15 parcels within 100 ft")
  tab.click("Withdraw")
  tab.click("Close the case")
  tab.click("Cases")
  expect tab.is_visible("19 open cases")
}

test "the last of a thousand properties stays chosen, though the list shows only a hundred" {
  set_time_limit(120s)
  tab = open_tab("/apply")
  tab.store(:unsent, "register", large_district())
  tab.type("Property", "999 Long")
  tab.press("enter")
  for step in ["Applicant, if not the owner", "Property"] { tab.click(step) }

  expect tab.count(role(:option)) == 100
  tab.press("enter")
  expect tab.value("Property") == "999 Long Road"
}

test "each screen fits a phone" {
  tab = open_tab(
    each(
      "/",
      "/apply",
      "/cases/4",
      "/cases/5",
      "/cases/4/amend",
      "/cases/4/letters/1",
      "/hearings",
      "/parcels",
      "/parcels/new",
      "/owners",
      "/rules",
      "/setup",
    )
  )
  tab.resize(390, 800)
  expect not tab.overflows_horizontally(css("html"))
}

test "clicking about at random breaks nothing" {
  set_time_limit(120s)
  open_tab(each("/apply", "/cases/5", "/parcels/new")).run_random_steps(40)
}
