// Page tests begin at 09:00 UTC on March 1, 2027.
import test_tabs { BrowserTab, css, open_blank_tab, open_tab, wait }

with test_tabs

// Opens a case later on. Any change saves the sample, which fixes its dates.
fn open_after(delay: Duration, zone: Str, address: Str) -> BrowserTab {
  earlier = open_tab("/cases/7")
  earlier.click("Record decision")
  earlier.click("Close the case")
  earlier.close()
  wait(delay)
  tab = open_blank_tab()
  tab.set_time_zone(zone)
  tab.visit(address)
  tab
}

// March 8 is the last day to mail for March 23, and in Tokyo it ends at 15:00 UTC.
test "east of Greenwich, a hearing stops being offered at the clerk's own midnight" {
  tab = open_after(24h * 7 + 5h + 59m, "Asia/Tokyo", "/cases/6")
  expect tab.is_visible("Mail 4 letters today to make the Mar 23 hearing.")
  wait(2m)
  expect tab.is_visible("Mail 4 letters today to make the Apr 6 hearing.")
  tab.click("Mail 4 letters")
  tab.click("Record and book")
  expect tab.texts(css(".history time")) == ["Feb 23, 2027", "Mar 9, 2027"]
}

// The hearing is on March 9, which in Los Angeles begins at 08:00 UTC.
test "west of Greenwich, a decision isn't offered on the evening before its hearing" {
  tab = open_after(24h * 7 + 22h + 59m, "America/Los_Angeles", "/cases/4")
  expect tab.is_visible("Every owner in range has notice of the Mar 9 hearing.")
  expect not tab.is_visible("Record decision")
  wait(2m)
  expect tab.is_visible("Record decision")
}

test "a booking just after midnight goes by the clock, before the screen has caught up" {
  tab = open_after(24h * 7 + 5h + 59m + 40s, "Asia/Tokyo", "/cases/6")
  wait(30s)
  tab.click("Book Mar 23")
  tab.click("Record and book")
  expect tab.is_visible("That hearing can't take this case any more.")
  expect tab.is_visible("Mail 4 letters today to make the Apr 6 hearing.")
}

// Each dialog that acts on a saved record: where it is, what opens it, a field, and what saves it.
table Form | address: Str | opener: Str        | field: Str              | button: Str {
  row      | "/rules"     | "Replace a porch"  | "Name"                  | "Save row"
  hearing  | "/hearings"  | "Edit Apr 6, 2027" | "Time and place"        | "Save hearing"
  owner    | "/owners"    | "Arthur Quill"     | "Address for letters"   | "Save owner"
  decision | "/cases/7"   | "Record decision"  | "Conditions or reasons" | "Close the case"
}

fn fill_in(form: Form, text: Str) -> BrowserTab {
  tab = open_tab(form.address)
  tab.click(form.opener)
  tab.type(form.field, text)
  tab
}

fn amend_elsewhere(case_address: Str) {
  tab = open_tab("{case_address}/amend")
  tab.click("Add Replace roofing")
  tab.click("Save amendment")
}

test "no dialog acts on a record that has changed since it was opened" {
  set_time_limit(120s)
  form = each(Form.all)
  stale = fill_in(form, "Mine")
  if form == :decision {
    amend_elsewhere(form.address)
  } else {
    fill_in(form, "Theirs").click(form.button)
  }

  theirs = stale.stored(:unsent, "register")
  stale.click(form.button)
  is_unchanged = theirs is not none and stale.stored(:unsent, "register") == theirs
  expect is_unchanged
  expect stale.has_text(css(".toast"), "changed in another tab")
  expect stale.value(form.field) == "Mine"
}

test "a dialog still saves after another tab has changed some other record" {
  set_time_limit(120s)
  form = each(Form.all)
  tab = fill_in(form, "Mine")
  amend_elsewhere("/cases/6")
  tab.click(form.button)
  stored = tab.stored(:unsent, "register") else ""
  expect stored.contains(`"Mine"`) and tab.count(css("dialog")) == 0
}

test "a dialog asks before what's typed in it is lost, and only then" {
  set_time_limit(120s)
  form = each(Form.all)
  tab = fill_in(form, "Mine")
  tab.press("escape")
  tab.click("Keep editing")
  expect tab.value(form.field) == "Mine"
  tab.press("escape")
  tab.click("Discard")
  expect tab.count(css("dialog")) == 0 and tab.is_disabled("Undo")

  tab.click(form.opener)
  tab.press("escape")
  expect tab.count(css("dialog")) == 0

  tab.click(form.opener)
  tab.type(form.field, "Mine")
  tab.reload()
  expect tab.browser_messages() == ["Leave site?"]
}

test "however Undo and Redo are mixed with changes, each names the change that it moves" {
  set_time_limit(120s)
  tab = open_tab("/cases/7")
  tab.click("Withdraw")
  tab.click("Close the case")
  tab.click("Reopen")
  tab.click("Rules")
  tab.type("Repaint, landmark", "No review")
  says = ["Case closed.", "Case reopened.", "Review table changed."]
  for (button, change) in [
    ("Undo", 2), ("Undo", 1), ("Redo", 1), ("Undo", 1), ("Undo", 0), ("Redo", 0),
  ] {
    wait(15s)
    tab.click(button)
    expect tab.texts(css(".toast")) == ["{button}ne: {says[change]} ×"]
  }

  tab.type("Repaint, landmark", "No review")
  wait(15s)
  tab.click("Undo")
  tab.click("Undo")
  expect tab.is_visible("Undone: {says[2]}") and tab.is_visible("Undone: {says[0]}")
}
