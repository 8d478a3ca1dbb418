// Chromium stores 5,242,880 characters for a site, which a register and an unreadable one share.
import json
import test_tabs { BrowserTab, css, open_tab }
import time
import ./helpers { restore_from }
import ./rules/cases { CaseId }
import ./rules/register { Street }
import ./sample/sample
import ./sample/town

with test_tabs

// The sample, renamed, with enough copies of a closed case to make 2.9 MB.
fn large_backup() -> Text {
  today = time.date(Clock.now())
  var register = sample.alder_mills(today)
  register.district.name = "Old Town"
  case = copy register.cases[CaseId(2)]
  for _ in 0..1250 {
    id = register.file(case.parcel, case.applicant, case.current.work, today)
    register.decide(id, :approved, "As drawn. ".repeat(197), today)
  }

  json.encode(register)
}

fn open_unreadable(text: Str) -> BrowserTab {
  tab = open_tab("/setup")
  tab.store(:unsent, "register", text)
  tab.reload()
  tab
}

// The district's name after a reload, with any warning.
fn after_reload(tab: BrowserTab) -> List<Text> {
  expect not tab.has_text(css("body"), "couldn't be saved")
  tab.reload()
  tab.texts(css(".brand, .alert.danger"))
}

// A failure here mustn't print megabytes.
fn downloads(tab: BrowserTab, button: Str, text: Str) -> Bool {
  tab.click(button)
  tab.downloads().last()?.body == text.bytes
}

const from_setup = "Download the unreadable register"
const from_question = "Download the text"
const give_up = "Delete the text and save"

test "a saved register that can't be read isn't passed off as the clerk's own" {
  tab = open_tab("/")
  tab.store(:unsent, "register", "[1, 2")
  expect tab.has_text(css(".alert.danger"), "couldn't be read")
}

test "an unreadable register can be downloaded as it was, before and after the first change" {
  set_time_limit(120s)
  text = each("not a register", "", "\u{feff} \{\"café\": \r\n", `"a JSON string"`)
  tab = open_tab("/setup")
  expect tab.is_visible("Download a backup") and not tab.is_visible(from_setup)
  tab.store(:unsent, "register", text)
  tab.reload()
  expect tab.has_text(css(".alert.danger"), from_setup)
  expect downloads(tab, from_setup, text)

  tab.visit("/cases/7")
  for step in ["Record decision", "Close the case", "Setup"] { tab.click(step) }

  expect tab.count(css(".alert.danger")) == 0 and downloads(tab, from_setup, text)
  tab.reload()
  expect downloads(tab, from_setup, text)
}

test "every tab offers the latest unreadable register, and goes on doing so after a change" {
  (first, second) = (open_tab("/setup"), open_tab("/setup"))
  for text in ["the first", "the second"] {
    first.store(:unsent, "register", text)
    expect downloads(first, from_setup, text)
    first.type("Name on letters", "Old Town")
    first.click("Rename")
    expect downloads(first, from_setup, text) and downloads(second, from_setup, text)
  }
}

test "a large backup replaces a large unreadable register, once the clerk has let the text go" {
  set_time_limit(120s)
  backup = large_backup()
  expect 2_900_000 <= backup.size < 3_000_000
  cut = backup.first_bytes(backup.size - 50)
  tab = open_unreadable(cut)
  restore_from(tab, backup.bytes)
  expect not tab.is_visible("Register replaced.")
  expect downloads(tab, from_question, cut)
  tab.click("Cancel")
  is_unchanged = tab.stored(:unsent, "register") == cut
  expect is_unchanged and tab.stored_keys(:unsent) == ["register"] and tab.is_disabled("Undo")

  restore_from(tab, backup.bytes)
  tab.click(give_up)
  expect tab.is_visible("Register replaced.") and tab.is_enabled("Undo")
  expect after_reload(tab) == ["Old Town"] and not tab.is_visible(from_setup)
  tab.visit("/cases/1257")
  expect tab.texts(css(".next-step h2")) == ["Approved"]
}

test "a blank register is saved beside a large unreadable one, and a large backup in its place" {
  set_time_limit(120s)
  backup = large_backup()
  cut = backup.first_bytes(backup.size - 50)
  tab = open_unreadable(cut)
  for step in ["Start a blank register", "Replace"] { tab.click(step) }

  expect tab.is_enabled("Undo")
  expect after_reload(tab) == ["Historic District"] and downloads(tab, from_setup, cut)
  restore_from(tab, backup.bytes)
  tab.click(give_up)
  expect after_reload(tab) == ["Old Town"]
}

test "a short unreadable text is kept beside a large backup, with no question" {
  set_time_limit(120s)
  tab = open_unreadable("not a register")
  restore_from(tab, large_backup().bytes)
  expect tab.count(css("dialog")) == 0
  expect after_reload(tab) == ["Old Town"] and downloads(tab, from_setup, "not a register")
}

// Each of these adds from 1,000 to 5,000 characters to the sample.
type Change = booking | filing | decision

fn begin(tab: BrowserTab, change: Change) {
  long = "café ".repeat(400)
  match change {
    :booking => {
      tab.visit("/cases/3")
      tab.click("Book Mar 23")
      tab.click("Record and book")
    }
    :filing => {
      tab.visit("/apply?parcel=24")
      tab.click("Add Repaint")
      tab.paste("Details of Repaint", long)
      tab.click("File application")
    }
    :decision => {
      tab.visit("/cases/7")
      tab.click("Record decision")
      tab.paste("Conditions or reasons", long)
      tab.click("Close the case")
    }
  }
}

table heading_after(change: Change) -> Str {
  :booking  => "Awaiting hearing"
  :filing   => "Ready to sign"
  :decision => "Approved"
}

// The text leaves `spare` characters beside the sample, which may have been saved with it.
fn open_crowded(spare: Int, is_set_aside: Bool) -> (BrowserTab, Text) {
  saved = json.encode(sample.alder_mills(time.date(Clock.now())))
  text = "é".repeat(5_242_880 - saved.size - spare)
  if not is_set_aside { return (open_unreadable(text), text) }
  tab = open_unreadable(saved)
  tab.store(:unsent, "register.unread", text)
  (tab, text)
}

test "any change is saved, and an unreadable text goes only for want of room and with a yes" {
  set_time_limit(120s)
  (change, has_room) = (each(Change.all), each(true, false))
  (tab, text) = open_crowded(if has_room { 6000 } else { 900 }, each(false, true))
  begin(tab, change)
  expect tab.is_visible(give_up) == not has_room
  if not has_room {
    expect downloads(tab, from_question, text)
    tab.click(give_up)
  }

  expect tab.count(css("dialog")) == 0
  expect after_reload(tab) == ["Alder Mills Historic District"]
  expect tab.texts(css(".next-step h2")) == [heading_after(change)]
  tab.click("Setup")
  expect if has_room { downloads(tab, from_setup, text) } else { not tab.is_visible(from_setup) }
}

test "a yes deletes and saves nothing if another tab has changed the register meanwhile" {
  set_time_limit(120s)
  (tab, text) = open_crowded(900, each(false, true))
  begin(tab, :filing)
  other = open_tab("/cases/7")
  for step in ["Record decision", "Close the case"] { other.click(step) }

  tab.click(give_up)
  expect tab.has_text(css(".toast"), "changed in another tab, so nothing was deleted or saved.")
  expect tab.value("Details of Repaint").starts_with("café café")
  tab.visit("/setup")
  expect downloads(tab, from_setup, text)
  tab.click("Cases")
  expect tab.is_visible("4 open cases")
}

test "Undo asks too, if what it brings back has no room beside the text" {
  set_time_limit(120s)
  tab = open_unreadable("x".repeat(5_242_880 - 10_000))
  for step in ["Start a blank register", "Replace", "Undo", "Cancel"] { tab.click(step) }

  expect tab.is_visible("Historic District") and tab.is_visible(from_setup)
  for step in ["Undo", give_up] { tab.click(step) }

  expect after_reload(tab) == ["Alder Mills Historic District"]
}

test "the text isn't given up for a backup that's too large to be saved anyway" {
  set_time_limit(120s)
  var register = sample.blank()
  register.district.streets.push(Street { ..town.streets[0], name: "x".repeat(5_242_880) })
  text = "y".repeat(2_900_000)
  tab = open_unreadable(text)
  restore_from(tab, json.encode(register).bytes)
  expect tab.count(css("dialog")) == 0 and tab.has_text(css("body"), "couldn't be saved")
  for step in ["Start a blank register", "Replace"] { tab.click(step) }

  tab.reload()
  expect tab.texts(css(".brand, .alert.danger")) == ["Historic District"]
  expect downloads(tab, from_setup, text)
}

test "the text stays where it is while the browser will store nothing" {
  tab = open_unreadable("not a register")
  tab.set_storage_full(true)
  for step in ["Start a blank register", "Replace"] { tab.click(step) }

  expect tab.has_text(css("body"), "couldn't be saved")
  expect tab.stored(:unsent, "register") == "not a register"
}

test "a tab that hasn't heard of a restored register doesn't take it for the unreadable text" {
  tab = open_unreadable("not a register")
  tab.store(:unsent, "register", json.encode(sample.blank()), is_heard: false)
  tab.type("Name on letters", "Old Town")
  tab.click("Rename")
  expect after_reload(tab) == ["Old Town"] and not tab.is_visible("Remove Canal Road")
}

test "a choice in the table goes back if the clerk keeps the text instead" {
  set_time_limit(120s)
  tab = open_crowded(100, false).0
  tab.click("Rules")
  tab.type("Repaint, landmark", "No review")
  tab.click("Cancel")
  expect tab.value("Repaint, landmark") == "staff" and tab.is_disabled("Undo")
}

test "a new street stays in its form if the clerk keeps the text instead" {
  set_time_limit(120s)
  tab = open_crowded(100, false).0
  for field in ["Street name", "Start, east", "Start, south", "End, east", "End, south"] {
    tab.type(field, "1")
  }

  for step in ["Add street", "Cancel"] { tab.click(step) }

  expect tab.value("Street name") == "1" and tab.is_disabled("Undo")
  for step in ["Add street", give_up] { tab.click(step) }

  expect tab.value("Street name") == "" and tab.is_visible("From 1, 1 to 1, 1")
}

test "a change that's refused asks nothing, and Escape closes just the question" {
  set_time_limit(120s)
  text = "x".repeat(5_232_880)
  tab = open_unreadable(text)
  for step in ["Owners", "Arthur Quill", "Remove"] { tab.click(step) }

  question = "Delete the unreadable register?"
  expect tab.has_text(css(".toast"), "still has a parcel") and not tab.is_visible(question)
  tab.type("Address for letters", "Box 2")
  tab.click("Save owner")
  expect tab.is_visible(question)
  tab.press("escape")
  expect not tab.is_visible(question) and tab.count(css("dialog")) == 1
  expect tab.value("Address for letters") == "Box 2"
  is_unchanged = tab.stored(:unsent, "register") == text
  expect is_unchanged and tab.stored_keys(:unsent) == ["register"]
  tab.click("Cancel")
  expect tab.is_disabled("Undo")
}
