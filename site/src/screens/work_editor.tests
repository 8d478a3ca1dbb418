// The table can change under an application that's being typed.
import test_tabs { BrowserTab, css, open_tab }
import ../helpers { next_step, restore_from }

with test_tabs

fn add_row(tab: BrowserTab, name: Str) {
  for step in ["Rules", "Add a kind of work"] { tab.click(step) }

  tab.type("Name", name)
  tab.click("Save row")
}

fn add_flag(tab: BrowserTab) {
  add_row(tab, "Hang a flag")
  tab.type("Hang a flag, contributing", "No review")
}

fn start_moving_13_elm() -> BrowserTab {
  tab = open_tab("/")
  add_row(tab, "Move a building")
  tab.click("Cases")
  tab.click(css(".house-number", text: "13"))
  tab.click("Add Move a building")
  tab
}

// Case 8's review, the reason for it, and its next step.
fn case_8(tab: BrowserTab) -> List<Text> {
  tab.visit("/cases/8")
  tab.texts(css(".findings dd"))[..2] + next_step(tab)[1..]
}

const without_a_row: List<Text> = [
  "Full committee",
  "Move a building: not in the table",
  "Mail 9 letters by Mar 20 to make the Apr 20 hearing.",
]

const with_its_row: List<Text> = [
  "Public hearing",
  "Move a building: on a contributing property",
  "Mail 6 letters by Mar 8 to make the Mar 23 hearing.",
]

test "work whose row was undone doesn't take the next row that's added, in any tab" {
  set_time_limit(120s)
  tab = start_moving_13_elm()
  tab.click("Undo")
  if each(true, false) {
    tab.click("File application")
    tab.reload()
    add_flag(tab)
  } else {
    add_flag(open_tab("/"))
    tab.click("File application")
  }

  expect case_8(tab) == without_a_row
}

test "Redo gives work its own row back" {
  set_time_limit(120s)
  tab = start_moving_13_elm()
  for step in ["Undo", "Redo", "File application"] { tab.click(step) }

  expect case_8(tab) == with_its_row
}

test "an amendment's work doesn't take the next row that's added either" {
  set_time_limit(120s)
  tab = open_tab("/")
  add_row(tab, "Move a building")
  tab.click("Cases")
  tab.click(css(".row-link", text: "44 Mill Street"))
  for step in ["Amend", "Add Move a building", "Undo", "Save amendment"] { tab.click(step) }

  add_flag(tab)
  tab.visit("/cases/7")
  expect next_step(tab)[1] == "Mail 11 letters by Mar 20 to make the Apr 20 hearing."
}

// Restores a backup in which the first row to be added was "Hang a flag".
fn restore_a_flag(tab: BrowserTab) {
  elsewhere = open_tab("/", browser: "another")
  add_flag(elsewhere)
  for step in ["Setup", "Download a backup"] { elsewhere.click(step) }

  tab.click("Setup")
  restore_from(tab, elsewhere.downloads()[0].body)
}

test "work doesn't take the row that has its row's id in a restored backup" {
  set_time_limit(120s)
  tab = start_moving_13_elm()
  restore_a_flag(open_tab("/"))
  tab.click("File application")
  expect case_8(tab) == without_a_row
}

// What another tab does to the table, and the review that work from the newest row then needs.
table Upheaval        | level: Str {
  made_lighter        | "Staff review"
  renamed_twice       | "Public hearing"
  renamed_and_undone  | "Public hearing"
  removed_and_added   | "Full committee"
  own_backup          | "Public hearing"
  other_backup        | "Full committee"
  other_backup_undone | "Public hearing"
  sample_and_a_row    | "Full committee"
}

fn rename_row(tab: BrowserTab, name: Str, new_name: Str) {
  for step in ["Rules", name] { tab.click(step) }

  tab.type("Name", new_name)
  tab.click("Save row")
}

fn cause(upheaval: Upheaval) {
  tab = open_tab("/rules")
  match upheaval {
    :made_lighter => tab.type("Move a building, contributing", upheaval.level)
    :renamed_twice | :renamed_and_undone => {
      rename_row(tab, "Move a building", "Relocate")
      if upheaval == :renamed_twice {
        rename_row(tab, "Relocate", "Shift")
      } else {
        tab.click("Undo")
      }
    }
    :removed_and_added => {
      for step in ["Move a building", "Remove"] { tab.click(step) }

      add_flag(tab)
    }
    :own_backup => {
      for step in ["Setup", "Download a backup"] { tab.click(step) }

      restore_from(tab, tab.downloads()[0].body)
    }
    :other_backup => restore_a_flag(tab)
    :other_backup_undone => {
      restore_a_flag(tab)
      tab.click("Undo")
    }
    :sample_and_a_row => {
      for step in ["Setup", "Load the sample", "Replace"] { tab.click(step) }

      add_flag(tab)
    }
  }
}

test "whatever becomes of the table, both forms' work has its own row's review or the strictest" {
  set_time_limit(120s)
  upheaval = each(Upheaval.all)
  filing = start_moving_13_elm()
  amending = open_tab("/cases/7/amend")
  amending.click("Add Move a building")
  cause(upheaval)
  for (tab, button) in [(filing, "File application"), (amending, "Save amendment")] {
    expect tab.texts(css(".work-line .level")).last() == upheaval.level
    tab.click(button)
    expect tab.texts(css(".work .level")).last() == upheaval.level
  }
}
