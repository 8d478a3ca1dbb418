// Page tests begin at 09:00 UTC on March 1, 2027.
import test_tabs { BrowserTab, css, open_tab, wait }
import ./helpers {
  add_owner, next_step, notice_list, open_sample_at, reopen_at, sell, set_period, wait_until,
}

with test_tabs

// March 8 is the last day to mail for March 23, and in Tokyo it ends at 15:00 UTC.
test "east of Greenwich, a hearing stops being offered at the clerk's own midnight" {
  tab = open_sample_at("2027-03-08 23:59", "/cases/6", zone: :tokyo)
  expect tab.is_visible("Mail 4 letters today to make the Mar 23 hearing.")
  wait(2m)
  expect tab.is_visible("Mail 4 letters by Mar 22 to make the Apr 6 hearing.")
  tab.click("Mail 4 letters")
  tab.click("Record and book")
  expect tab.texts(css(".history time")) == ["Feb 23, 2027", "Mar 9, 2027"]
}

// The hearing is on March 9, which in Los Angeles begins at 08:00 UTC.
test "west of Greenwich, a decision isn't offered on the evening before its hearing" {
  tab = open_sample_at("2027-03-08 23:59", "/cases/4", zone: :los_angeles)
  expect tab.is_visible("Every owner in range has notice of the Mar 9 hearing.")
  expect not tab.is_visible("Record decision")
  wait(2m)
  expect tab.is_visible("Record decision")
}

test "a booking just after midnight goes by the clock, before the screen has caught up" {
  tab = open_sample_at("2027-03-08 23:59:40", "/cases/6", zone: :tokyo)
  wait(30s)
  tab.click("Book Mar 23")
  tab.click("Record and book")
  expect tab.is_visible("That hearing can't take this case any more.")
  expect tab.is_visible("Mail 4 letters by Mar 22 to make the Apr 6 hearing.")
}

// This reads the first screen, since visiting a case's address would clear Undo.
fn next_step_at(tab: BrowserTab, address: Str) -> Text {
  tab.click("Cases")
  rows = tab.texts(css(".open-cases strong, .open-cases small")).chunks(2)
  row = rows.first_where(it => it[0].starts_with(address)) else return "Closed"
  row[1]
}

const heard_on_february_23 = "Record what the committee decided on Feb 23."
const heard_on_march_9 = "Record what the committee decided on Mar 9."
const put_off_to_april_6 = "Mail 9 letters by Mar 22 to make the Apr 6 hearing."

test "a sale after the hearing leaves it standing, even when the case is reopened" {
  set_time_limit(120s)
  tab = open_tab("/")
  sell(tab, "36")
  expect tab.is_visible("Parcel saved.") and not tab.has_text(css("body"), "Notices are now due")
  tab.visit("/cases/3")
  expect tab.is_visible("Decision to record")
  letters = notice_list(tab).map(row => "{row.owner}: {row.letter}")
  expect letters.size == 11 and not tab.is_visible("Jonah Weiss")
  expect letters.filter(it => not it.ends_with(": Mailed Feb 3"))
    == ["Zed Newcomb: In range since the hearing"]
  expect tab.count(css(".lot.tint-owed")) == 0 and tab.count(css(".notice-list .warning")) == 0
  tab.click("Record decision")
  tab.click("Close the case")
  tab.reload()
  expect tab.texts(css(".next-step h2")) == ["Approved"]
  tab.click("Reopen")
  expect tab.texts(css(".next-step h2")) == ["Decision to record"]
}

test "a new notice period neither undoes a hearing nor makes one good" {
  set_time_limit(120s)
  earlier = open_tab("/")
  set_period(earlier, "21")
  expect next_step_at(earlier, "34 Elm") == heard_on_february_23
  expect next_step_at(earlier, "14 Elm") == "Mail 9 letters today to make the Mar 23 hearing."
  tab = reopen_at(earlier, "2027-03-10", "/")
  set_period(tab, "14")
  tab.visit("/cases/4")
  expect tab.is_visible("It can't be decided on the Mar 9 hearing. {put_off_to_april_6}")
  expect not tab.is_visible("Record decision")
}

test "a sale costs a case its hearing until that day ends, though the page is closed then" {
  set_time_limit(120s)
  (day, expected) = each(("2027-03-09", put_off_to_april_6), ("2027-03-10", heard_on_march_9))
  tab = open_sample_at(day, "/")
  sell(tab, "13")
  expect next_step_at(tab, "14 Elm") == expected
}

// In Tokyo, March 9 ends at 15:00 UTC.
fn open_before_midnight(address: Str) -> BrowserTab {
  open_sample_at("2027-03-09 23:59:40", address, zone: :tokyo)
}

test "a hearing's day ends at the clerk's own midnight, before the screen has caught up" {
  set_time_limit(120s)
  tab = open_before_midnight("/")
  wait(30s)
  sell(tab, "13")
  expect next_step_at(tab, "14 Elm") == heard_on_march_9
}

test "undoing a change after midnight doesn't make the day's hearing good" {
  set_time_limit(120s)
  tab = open_before_midnight("/")
  if each(true, false) {
    sell(tab, "13")
  } else {
    tab.click("Hearings")
    tab.click("Edit Mar 9, 2027")
    tab.click("Call it off")
  }

  wait(30s)
  tab.click("Undo")
  expect next_step_at(tab, "14 Elm") == put_off_to_april_6
}

test "redoing a sale after midnight doesn't undo the day's hearing" {
  set_time_limit(120s)
  tab = open_before_midnight("/")
  sell(tab, "13")
  tab.click("Undo")
  wait(30s)
  tab.click("Redo")
  expect tab.is_visible("Redone: Parcel saved.")
  tab.reload()
  expect next_step_at(tab, "14 Elm") == heard_on_march_9
}

test "a case that was heard stays so through several Undos, and Redos or a reload" {
  set_time_limit(120s)
  tab = open_sample_at("2027-03-08 23:59", "/cases/4")
  for step in ["Withdraw", "Close the case", "Reopen", "Book the hearing"] { tab.click(step) }

  wait_until("2027-03-10 00:01")
  expect next_step(tab) == ["Decision to record", heard_on_march_9]
  for _ in 0..3 { tab.click("Undo") }

  expect next_step(tab) == ["Decision to record", heard_on_march_9]
  if each(true, false) {
    for _ in 0..3 { tab.click("Redo") }
  } else {
    tab.reload()
  }

  expect next_step(tab) == ["Decision to record", heard_on_march_9]
}

test "a case that wasn't heard stays so through several Undos and Redos, past its approval" {
  set_time_limit(120s)
  tab = open_before_midnight("/cases/4")
  for step in ["Record decision", "Close the case", "Reopen"] { tab.click(step) }

  sell(tab, "13")
  tab.click("Cases")
  tab.click(css(".row-link", text: "14 Elm Street"))
  wait(2m)
  unheard = "It can't be decided on the Mar 9 hearing. {put_off_to_april_6}"
  expect next_step(tab)[1] == unheard
  for button in ["Undo", "Redo"] {
    for _ in 0..4 { tab.click(button) }

    expect next_step(tab)[1] == unheard
  }

  for step in ["Undo", "Undo", "Undo", "Reopen"] { tab.click(step) }

  expect next_step(tab)[1] == unheard
}

test "Undo gives back a hearing that was held, after it's been called off" {
  set_time_limit(120s)
  tab = open_tab("/")
  sell(tab, "36")
  for step in ["Hearings", "Past", "Edit Feb 23, 2027", "Call it off"] { tab.click(step) }

  expect next_step_at(tab, "34 Elm") == "Mail 11 letters by Mar 8 to make the Mar 23 hearing."
  tab.click("Undo")
  expect next_step_at(tab, "34 Elm") == heard_on_february_23
}

test "a decision's dialog can be left open while the hearing's day ends" {
  tab = open_before_midnight("/cases/4")
  tab.click("Record decision")
  wait(30s)
  tab.click("Close the case")
  expect tab.texts(css(".next-step h2")) == ["Approved"]
}

// Each dialog that acts on a saved record: where it is, what opens it, a field, and what saves it.
table Form | address: Str | opener: Str        | field: Str              | button: Str {
  row      | "/rules"     | "Replace a porch"  | "Name"                  | "Save row"
  hearing  | "/hearings"  | "Edit Apr 6, 2027" | "Time and place"        | "Save hearing"
  owner    | "/owners"    | "Arthur Quill"     | "Address for letters"   | "Save owner"
  decision | "/cases/7"   | "Record decision"  | "Conditions or reasons" | "Close the case"
}

fn fill_in(form: Form, text: Str) -> BrowserTab {
  tab = open_tab(form.address)
  tab.click(form.opener)
  tab.type(form.field, text)
  tab
}

fn amend_elsewhere(case_address: Str) {
  tab = open_tab("{case_address}/amend")
  tab.click("Add Replace roofing")
  tab.click("Save amendment")
}

test "no dialog acts on a record that has changed since it was opened" {
  set_time_limit(120s)
  form = each(Form.all)
  stale = fill_in(form, "Mine")
  if form == :decision {
    amend_elsewhere(form.address)
  } else {
    fill_in(form, "Theirs").click(form.button)
  }

  theirs = stale.stored(:unsent, "register")
  stale.click(form.button)
  is_unchanged = theirs is not none and stale.stored(:unsent, "register") == theirs
  expect is_unchanged
  expect stale.has_text(css(".toast"), "changed in another tab")
  expect stale.value(form.field) == "Mine"
}

test "no dialog brings back a record that another tab has removed, and what was typed stays" {
  set_time_limit(120s)
  changed = "That record was changed in another tab. Cancel, and look at it again."
  (form, opener, remover, refusal) = each(
    (Form.owner, "Ann Lund", "Remove", changed),
    (Form.hearing, "Edit Apr 6, 2027", "Call it off", changed),
    (Form.row, "Build a fence", "Remove", "That record is no longer in the register."),
  )
  stale = open_tab(form.address)
  if form == :owner { add_owner(stale, opener, "Box 1") }
  stale.click(opener)
  stale.type(form.field, "Mine")
  other = open_tab(form.address)
  for step in [opener, remover] { other.click(step) }

  theirs = stale.stored(:unsent, "register")
  stale.click(form.button)
  is_unchanged = theirs is not none and stale.stored(:unsent, "register") == theirs
  expect is_unchanged and stale.is_visible(refusal) and stale.value(form.field) == "Mine"
}

test "a dialog still saves after another tab has changed some other record" {
  set_time_limit(120s)
  form = each(Form.all)
  tab = fill_in(form, "Mine")
  amend_elsewhere("/cases/6")
  tab.click(form.button)
  stored = tab.stored(:unsent, "register") else ""
  expect stored.contains(`"Mine"`) and tab.count(css("dialog")) == 0
}

test "a dialog asks before what's typed in it is lost, and only then" {
  set_time_limit(120s)
  form = each(Form.all)
  tab = fill_in(form, "Mine")
  tab.press("escape")
  tab.click("Keep editing")
  expect tab.value(form.field) == "Mine"
  tab.press("escape")
  tab.click("Discard")
  expect tab.count(css("dialog")) == 0 and tab.is_disabled("Undo")

  tab.click(form.opener)
  tab.press("escape")
  expect tab.count(css("dialog")) == 0

  tab.click(form.opener)
  tab.type(form.field, "Mine")
  tab.reload()
  expect tab.browser_messages() == ["Leave site?"]
}

test "however Undo and Redo are mixed with changes, each names the change that it moves" {
  set_time_limit(120s)
  tab = open_tab("/cases/7")
  tab.click("Withdraw")
  tab.click("Close the case")
  tab.click("Reopen")
  tab.click("Rules")
  tab.type("Repaint, landmark", "No review")
  says = ["Case closed.", "Case reopened.", "Review table changed."]
  for (button, change) in [
    ("Undo", 2), ("Undo", 1), ("Redo", 1), ("Undo", 1), ("Undo", 0), ("Redo", 0),
  ] {
    wait(15s)
    tab.click(button)
    expect tab.texts(css(".toast")) == ["{button}ne: {says[change]} ×"]
  }

  tab.type("Repaint, landmark", "No review")
  wait(15s)
  tab.click("Undo")
  tab.click("Undo")
  expect tab.is_visible("Undone: {says[2]}") and tab.is_visible("Undone: {says[0]}")
}

test "Undo and Redo go through the last fifty changes, and no more" {
  set_time_limit(120s)
  tab = open_tab("/rules")
  for days in 1..=51 {
    tab.type("Longest continuance", "{days}")
    tab.press("enter")
  }

  for (button, days) in [("Undo", "1"), ("Redo", "51")] {
    for _ in 0..50 {
      expect tab.is_enabled(button)
      tab.click(button)
    }

    expect tab.is_disabled(button) and tab.value("Longest continuance") == days
  }
}

test "a save that changes nothing leaves nothing to undo" {
  tab = open_tab("/owners")
  for step in ["Arthur Quill", "Save owner"] { tab.click(step) }

  expect tab.is_visible("Owner saved.") and tab.is_disabled("Undo")
}
