import test_tabs { css }
import ../helpers { go_to_parcel, notice_list, open_parcel }

with test_tabs

test "protecting a porch sends its open case to a hearing, and the clerk is told" {
  tab = open_parcel("44")
  tab.click("Protect Porch")
  tab.click("Save parcel")
  expect tab.is_visible("Notices are now due for HD-2027-007.")
  tab.type("Search", "44 Mill")
  expect tab.texts(css("tbody td"))
    == ["44 Mill Street", "Folk Victorian house, 1883", "Mei-Lin Zhao", "Contributing", "porch"]
  tab.visit("/cases/7")
  expect tab.texts(css(".work .level")) == ["Public hearing"]
}

test "a neighbor who moves in after the mailing is owed a letter" {
  tab = open_parcel("13")
  tab.click("New owner")
  tab.type("Name", "Zed Newcomb")
  tab.type("Address for letters", "13 Elm Street")
  tab.click("Save owner")
  tab.click("Save parcel")
  expect tab.is_visible("Notices are now due for HD-2027-004.")
  tab.visit("/cases/4")
  rows = notice_list(tab).map(row => row.line())
  expect rows.has("Zed Newcomb | 13 Elm Street | 50 ft | Due: not yet told")
  expect tab.is_visible("Mail 9 letters by Mar 8 to make the Mar 23 hearing.")
}

test "a parcel can be removed only if it has no cases" {
  tab = open_parcel("14")
  tab.click("Remove parcel")
  expect tab.is_visible("This parcel has cases, so it has to stay in the register.")
  tab.click("Cancel")
  tab.click(css(".house-number", text: "17"))
  tab.click("Remove parcel")
  expect tab.count(css(".lot")) == 36
}

test "a case follows its parcel's significance, and the features that are still protected" {
  tab = open_parcel("44")
  tab.type("Significance", "Landmark")
  tab.click("Save parcel")
  tab.click(css(".house-number", text: "14"))
  tab.click("Stop protecting Windows")
  tab.click("Save parcel")
  tab.visit("/cases/7")
  expect tab.texts(css(".findings dd"))[..2]
    == ["Public hearing", "Replace a porch: on a landmark property"]
  tab.visit("/cases/4/amend")
  expect tab.is_visible("14 Elm Street. Contributing. Protected: porch.")
  expect tab.texts(css(".work-line .level")) == ["No review", "Public hearing"]
}

test "letters that name another address aren't notice about this property" {
  tab = open_parcel("14")
  tab.type("Address", "41 Elm Street")
  tab.click("Save parcel")
  expect tab.is_visible("Notices are now due for HD-2027-004.")
  tab.visit("/cases/4")
  expect notice_list(tab).count(row => row.letter == "Due: told of a different address") == 9
  tab.click("Mail 9 letters")
  tab.click("Record and book")
  tab.click("Print the letters")
  expect tab.texts(css(".letter"))[0].contains("for 41 Elm Street, on Tuesday, March 23, 2027")
}

test "correcting a neighbor's parcel's address leaves the letters standing" {
  tab = open_parcel("13")
  tab.type("Address", "13A Elm Street")
  tab.click("Save parcel")
  tab.visit("/cases/4")
  expect tab.is_visible("Every owner in range has notice of the Mar 9 hearing.")
}

test "a heard case follows its parcel's listing, away from its hearing and back" {
  set_time_limit(120s)
  tab = open_parcel("34")
  tab.click("Protect Roof")
  tab.click("Save parcel")
  expect tab.is_visible("Notices are now due for HD-2027-003.")
  tab.visit("/cases/3")
  expect tab.texts(css(".findings dd"))[0] == "Full committee"
  lost = "It can't be decided on the Feb 23 hearing."
  expect tab.is_visible("{lost} Mail 14 letters by Mar 20 to make the Apr 20 hearing.")
  go_to_parcel(tab, "34")
  tab.click("Stop protecting Roof")
  tab.click("Save parcel")
  tab.visit("/cases/3")
  expect tab.is_visible("Decision to record")
}

test "a click and Enter in Owner leave the owner, and typing finds another" {
  tab = open_parcel("36")
  tab.click("Owner")
  tab.press("enter")
  expect tab.value("Owner") == "Jonah Weiss, 36 Elm Street, Alder Mills"
  tab.type("Owner", "quill")
  tab.press("enter")
  expect tab.value("Owner").starts_with("Arthur Quill, ")
}
