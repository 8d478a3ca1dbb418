import json
import test_tabs { css, open_tab }
import time
import ../helpers { restore_from }
import ../rules/notices { NoticeRule, NoticeRules }
import ../sample/sample

with test_tabs

test "a backup brings back a register that was replaced" {
  tab = open_tab("/setup")
  tab.click("Download a backup")
  tab.add_file("backup.json", "application/json", tab.downloads()[0].body)
  tab.click("Start a blank register")
  tab.click("Replace")
  tab.click("Cases")
  expect tab.is_visible("0 open cases") and tab.is_visible("There are no parcels yet")
  tab.click("Setup")
  tab.type("Restore a backup", "backup.json")
  tab.click("Replace")
  tab.click("Cases")
  expect tab.is_visible("Mail 8 letters by Mar 20 to make the Apr 20 hearing.")
}

test "the register isn't replaced unless the clerk says yes" {
  tab = open_tab("/setup")
  tab.click("Start a blank register")
  tab.click("Cancel")
  tab.click("Cases")
  expect tab.is_visible("5 open cases") and tab.is_disabled("Undo")
}

test "a backup that overbooks a hearing is refused" {
  tab = open_tab("/setup")
  tab.click("Download a backup")
  overbooked = tab.downloads()[0].text().replace(`"seats":3`, `"seats":1`)
  tab.add_file("edited.json", "application/json", overbooked.bytes)
  tab.type("Restore a backup", "edited.json")
  expect tab.is_visible("That file isn't a sound backup. Nothing has changed.")
}

// The sample as the page saved it before it kept how a hearing's day ended.
fn older_backup(days: Int) -> Text {
  var register = sample.alder_mills(time.date(Clock.now()))
  hearing = NoticeRule { feet: 100, days }
  register.notice_rules = NoticeRules { ..register.notice_rules, hearing }
  json.encode(register)
}

// Case 1 is closed, and had 20 days' notice. Case 3 is open, and had 19.
test "an older backup goes by its records as they stand when it's restored" {
  set_time_limit(120s)
  (restored, later, stage) = each((14, 21, "Decision to record"), (21, 14, "Fresh notices needed"))
  backup = older_backup(restored)
  expect not backup.contains("day_end")
  tab = open_tab("/setup")
  restore_from(tab, backup.bytes)
  tab.click("Rules")
  tab.type("Public hearing days", "{later}")
  tab.click("Save notice rules")
  tab.visit("/cases/3")
  expect tab.texts(css(".next-step h2")) == [stage]
  tab.visit("/cases/1")
  tab.click("Reopen")
  expect tab.texts(css(".next-step h2")) == [stage]
}

test "a register from before continuances opens, with a limit of 60 days" {
  saved = json.encode(sample.alder_mills(time.date(Clock.now())))
  older = saved.replace(`"longest_continuance":60,`, "").replace(`,"continuances":[]`, "")
  expect not older.contains("continuance")
  tab = open_tab("/rules")
  tab.store(:unsent, "register", older)
  expect tab.count(css(".alert.danger")) == 0 and tab.value("Longest continuance") == "60"
}

test "a backup keeps how a hearing's day ended" {
  tab = open_tab("/rules")
  tab.type("Public hearing days", "21")
  tab.click("Save notice rules")
  tab.click("Setup")
  tab.click("Download a backup")
  other = open_tab("/setup", browser: "another")
  restore_from(other, tab.downloads()[0].body)
  other.click("Cases")
  expect other.is_visible("34 Elm Street · Decision to record")
  expect other.is_visible("14 Elm Street · Fresh notices needed")
}

test "the district's name and streets are the clerk's own" {
  tab = open_tab("/setup")
  tab.type("Name on letters", "Old Town")
  tab.click("Rename")
  tab.click("Remove Canal Road")
  for (field, text) in [
    ("Street name", "Back Lane"), ("Start, east", "1"), ("Start, south", "2"), ("End, east", "300"),
    ("End, south", "4"),
  ] {
    tab.type(field, text)
  }

  tab.click("Add street")
  expect tab.is_visible("From 1, 2 to 300, 4")
  tab.click("Old Town")
  expect tab.texts(css(".street-name"))
    == ["Elm Street", "Mill Street", "Church Street", "Back Lane"]
}
