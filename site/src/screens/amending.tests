import test_tabs { css, open_tab }
import ../helpers { amend_details, next_step, notice_list, reopen_at }

with test_tabs

test "dropping work needs no fresh notices" {
  tab = open_tab("/cases/4")
  tab.click("Amend")
  expect tab.is_disabled("Save amendment")
  tab.click("Remove Repaint")
  expect next_step(tab) == [
    "No fresh notices needed",
    "The letters already mailed cover this work. The Mar 9 hearing stands.",
  ]
  tab.click("Save amendment")
  expect tab.is_visible("Awaiting hearing")
    and tab.texts(css(".work strong")) == ["Replace a porch"]
}

// At 200 feet from 14 Elm Street, 17 Elm and 42, 44 and 46 Mill come into range.
test "stricter work shows who needs a letter and which hearing is lost, before it's saved" {
  tab = open_tab("/cases/4/amend")
  tab.click("Add Demolish a building")
  letters = "13 letters to mail: 4 owners not yet told, 9 owners told of different work."
  timing = "It loses the Mar 9 hearing, and the earliest is now Apr 20."
  expect next_step(tab) == ["Fresh notices needed", "{letters} {timing}"]
  expect tab.count(css(".lot.tint-owed")) == 14 and tab.is_disabled("Undo")
  tab.click("Save amendment")
  expect tab.is_visible("Mail 13 letters by Mar 20 to make the Apr 20 hearing.")
}

test "new details need fresh notices, but stray spaces don't" {
  tab = open_tab("/cases/4/amend")
  tab.type("Details of Replace a porch", " New deck and  rails, in cedar ")
  expect next_step(tab)[0] == "No fresh notices needed"
  tab.type("Details of Replace a porch", "New deck and rails, in vinyl")
  expect next_step(tab)[0] == "Fresh notices needed"
}

test "work that's been heard can be respelled, but not reworded" {
  tab = open_tab("/cases/3")
  amend_details(tab, "Build an addition", "a one-story kitchen, at the rear.")
  expect next_step(tab)[0] == "Decision to record"
  expect tab.texts(css(".work small")) == ["a one-story kitchen, at the rear."]
  amend_details(tab, "Build an addition", "A two-story kitchen at the rear")
  lost = "It can't be decided on the Feb 23 hearing."
  expect tab.is_visible("{lost} Mail 11 letters by Mar 8 to make the Mar 23 hearing.")
}

test "a period that's part of a number isn't only spelling" {
  set_time_limit(120s)
  tab = open_tab("/cases/6")
  amend_details(tab, "Alter a storefront", "A sill .5 inch high, 1.5 feet deep")
  tab.click("Mail 4 letters")
  tab.click("Record and book")
  amend_details(tab, "Alter a storefront", "a sill .5 inch high 1.5 feet deep.")
  expect tab.is_visible("Every owner in range has notice of the Mar 23 hearing.")
  for details in ["A sill 5 inch high, 1.5 feet deep", "A sill .5 inch high, 15 feet deep"] {
    amend_details(tab, "Alter a storefront", details)
    expect tab.is_visible("Mail 4 letters by Mar 8 to make the Mar 23 hearing.")
  }
}

test "a space in place of a number's period is different work" {
  set_time_limit(120s)
  tab = open_tab("/cases/6")
  amend_details(tab, "Alter a storefront", "A door 1.5 feet wider")
  for step in ["Mail 4 letters", "Record and book", "Amend"] { tab.click(step) }

  tab.type("Details of Alter a storefront", "A door 1 5 feet wider")
  expect next_step(tab) == [
    "Fresh notices needed",
    "4 letters to mail: 4 owners told of different work. The Mar 23 hearing stands.",
  ]
}

test "a second porch needs fresh notices, even if it's described just as the first is" {
  tab = open_tab("/cases/4/amend")
  tab.type("Details of Replace a porch", "")
  tab.click("Save amendment")
  tab.click("Mail 9 letters")
  tab.click("Record and book")
  tab.click("Amend")
  tab.click("Add Replace a porch")
  expect next_step(tab) == [
    "Fresh notices needed",
    "9 letters to mail: 9 owners told of different work. The Mar 23 hearing stands.",
  ]
}

test "putting work back after the hearing loses that hearing" {
  earlier = open_tab("/cases/4/amend")
  earlier.click("Remove Repaint")
  earlier.click("Save amendment")
  tab = reopen_at(earlier, "2027-03-10", "/cases/4/amend")
  tab.click("Add Repaint")
  tab.type("Details of Repaint", "Sage green with cream trim")
  letters = "9 letters to mail: 9 owners told of a different hearing."
  timing = "It loses the Mar 9 hearing, and the earliest is now Apr 6."
  expect next_step(tab) == ["Fresh notices needed", "{letters} {timing}"]
}

test "dropping the work that needed a hearing frees the case, but it can't all be dropped" {
  tab = open_tab("/cases/4/amend")
  tab.click("Remove Replace a porch")
  expect next_step(tab)
    == ["No notices needed", "This work doesn't need a hearing. The case comes off its agenda."]
  tab.click("Remove Repaint")
  expect tab.is_disabled("Save amendment")
}

test "work for the staff still needs their signature beside work that needs no review" {
  tab = open_tab("/cases/7/amend")
  tab.click("Add Repaint")
  tab.click("Save amendment")
  expect tab.texts(css(".work .level")) == ["Staff review", "No review"]
  expect tab.texts(css(".findings dd"))[0] == "Staff review"
  expect next_step(tab) == ["Ready to sign", "A staff signature is all that this work needs."]
}

test "a closed case can't be amended" {
  expect open_tab("/cases/1/amend").is_visible("There's no such open case")
}

test "an owner's distance is that of their nearest parcel" {
  tab = open_tab("/cases/7/amend")
  tab.click("Add Demolish a building")
  expect next_step(tab)[0] == "Notices to mail"
  rows = notice_list(tab).map(row => "{row.owner} | {row.parcels} | {row.distance}")
  expect rows.has(
    "Harlow Rentals LLC | 43 Mill Street, 16 Elm Street (180 ft), 12 Elm Street (183 ft) | 50 ft"
  )
}
