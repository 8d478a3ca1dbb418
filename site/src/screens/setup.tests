import test_tabs { css, open_tab }

with test_tabs

test "a backup brings back a register that was replaced" {
  tab = open_tab("/setup")
  tab.click("Download a backup")
  tab.add_file("backup.json", "application/json", tab.downloads()[0].body)
  tab.click("Start a blank register")
  tab.click("Replace")
  tab.click("Cases")
  expect tab.is_visible("0 open cases") and tab.is_visible("There are no parcels yet")
  tab.click("Setup")
  tab.type("Restore a backup", "backup.json")
  tab.click("Replace")
  tab.click("Cases")
  expect tab.is_visible("Mail 8 letters today to make the Apr 20 hearing.")
}

test "the register isn't replaced unless the clerk says yes" {
  tab = open_tab("/setup")
  tab.click("Start a blank register")
  tab.click("Cancel")
  tab.click("Cases")
  expect tab.is_visible("5 open cases") and tab.is_disabled("Undo")
}

test "a backup that overbooks a hearing is refused" {
  tab = open_tab("/setup")
  tab.click("Download a backup")
  overbooked = tab.downloads()[0].text().replace(`"seats":3`, `"seats":1`)
  tab.add_file("edited.json", "application/json", overbooked.bytes)
  tab.type("Restore a backup", "edited.json")
  expect tab.is_visible("That file isn't a sound backup. Nothing has changed.")
}

test "a saved register that can't be read isn't passed off as the clerk's own" {
  tab = open_tab("/")
  tab.store(:unsent, "register", "[1, 2")
  expect tab.has_text(css(".alert.danger"), "couldn't be read")
}

test "the district's name and streets are the clerk's own" {
  tab = open_tab("/setup")
  tab.type("Name on letters", "Old Town")
  tab.click("Rename")
  tab.click("Remove Canal Road")
  for (field, text) in [
    ("Street name", "Back Lane"), ("Start, east", "1"), ("Start, south", "2"), ("End, east", "300"),
    ("End, south", "4"),
  ] {
    tab.type(field, text)
  }

  tab.click("Add street")
  expect tab.is_visible("From 1, 2 to 300, 4")
  tab.click("Old Town")
  expect tab.texts(css(".street-name"))
    == ["Elm Street", "Mill Street", "Church Street", "Back Lane"]
}
