import test_tabs { css, open_tab }
import ../helpers { next_step }

with test_tabs

const headlines = ".findings dt + dd"

test "the findings follow the work as it's added and removed, and filing opens the case" {
  tab = open_tab("/")
  tab.click("New application")
  tab.type("Property", "11 elm")
  tab.press("enter")
  expect tab.is_disabled("File application")
  tab.click("Add Repaint")
  expect tab.texts(css(headlines)) == ["No review", "Not needed", "Not needed"]

  // In range are 11, 13, 15, 12 and 14 Elm. At 200 feet, so are 17, 16 and 18 Elm, and 41 and 43
  // Mill, of which Harlow owns two. 45 Mill is 201.2 feet away.
  tab.click("Add Remove a chimney")
  expect tab.texts(css(headlines)) == ["Public hearing", "5 owners", "Mar 23, 2027"]
  tab.click("Add Demolish a building")
  expect tab.texts(css(headlines)) == ["Full committee", "8 owners", "Apr 20, 2027"]
  tab.click("Remove Demolish a building")
  tab.click("File application")
  expect tab.is_visible("HD-2027-008 · Filed Mar 1, 2027 by Beatrice Lund")
  expect tab.is_visible("Mail 5 letters by Mar 8 to make the Mar 23 hearing.")
}

test "work that needs no review is ready to sign, and is closed as that" {
  tab = open_tab("/apply")
  for step in [css(".house-number", text: "13"), "Add Repaint", "File application"] {
    tab.click(step)
  }

  expect next_step(tab)
    == ["Ready to sign", "This work needs no review. Record it to close the case."]
  expect tab.texts(css(headlines)) == ["No review", "Not needed", "Not needed"]
  for step in ["Record decision", "Close the case"] { tab.click(step) }

  expect next_step(tab) == ["Approved", "No review, closed on Mar 1, 2027."]
}

test "a click on the map opens a parcel's case, or starts one" {
  tab = open_tab("/")
  tab.click(css(".house-number", text: "14"))
  expect tab.address() == "/cases/4"
  tab.back()
  tab.click(css(".house-number", text: "18"))
  expect tab.value("Property") == "18 Elm Street"
  expect tab.is_visible("Contributing. Protected: roof.")
}

test "typing over the property takes back the choice" {
  tab = open_tab("/apply")
  tab.click(css(".house-number", text: "18"))
  tab.click("Add Repaint")
  expect tab.is_enabled("File application")
  tab.type("Property", "19 Elm")
  expect tab.is_disabled("File application")
}

test "a double click files one application" {
  tab = open_tab("/apply")
  tab.click(css(".house-number", text: "18"))
  tab.type("Applicant, if not the owner", "Able Roofing")
  tab.click("Add Repaint")
  tab.double_click("File application")
  expect tab.is_visible("HD-2027-008 · Filed Mar 1, 2027 by Able Roofing")
  tab.click("Cases")
  expect tab.is_visible("6 open cases")
}

test "a click and Enter in Property leave it chosen, and one case is filed for it" {
  set_time_limit(120s)
  tab = open_tab("/apply")
  tab.type("Property", "44 Mill")
  tab.press("enter")
  for step in ["Add Repaint", "Property"] { tab.click(step) }

  tab.press("enter")
  expect tab.value("Property") == "44 Mill Street"
  if each(true, false) { tab.press("enter") } else { tab.click("File application") }
  expect tab.address() == "/cases/8" and tab.texts(css("h1")) == ["44 Mill Street"]
  tab.click("Cases")
  expect tab.is_visible("6 open cases")
}
