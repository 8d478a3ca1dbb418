// Page tests begin on March 1, 2027.
import test_tabs { BrowserTab, css, open_tab, wait }
import ../helpers {
  continue_to, edit_hearing, history, next_step, notice_list, reopen_at, wait_until,
}

with test_tabs

const rosa = "Rosa Delgado"

fn booked(address: Str, button: Str) -> BrowserTab {
  tab = open_tab(address)
  for step in [button, "Record and book"] { tab.click(step) }

  tab
}

fn resend(tab: BrowserTab, name: Str) {
  for step in ["Send again to {name}", "Record the letter"] { tab.click(step) }
}

fn readdress(tab: BrowserTab, name: Str, address: Str) {
  tab.click("Owners")
  tab.type("Search", name)
  tab.click(name)
  tab.type("Address for letters", address)
  tab.click("Save owner")
}

// The owners whose row says that their letter was mailed on that day.
fn mailed_on(tab: BrowserTab, day: Str) -> List<Text> {
  notice_list(tab).filter(row => row.letter == "Mailed {day} Send again").map(row => row.owner)
}

fn waiting_for(day: Str) -> List<Text> {
  ["Awaiting hearing", "Every owner in range has notice of the {day} hearing."]
}

test "a letter goes again to the corrected address, and the first one stays as it was sent" {
  set_time_limit(120s)
  tab = reopen_at(booked("/cases/6", "Mail 4 letters"), "2027-03-05", "/")
  readdress(tab, rosa, "PO Box 12, Alder Mills")
  tab.visit("/cases/6")
  expect next_step(tab) == waiting_for("Mar 23")
  tab.click("Send again to {rosa}")
  expect tab.has_text(css("dialog"), rosa) and tab.has_text(css("dialog"), "PO Box 12, Alder Mills")
  tab.click("Cancel")
  expect history(tab) == ["Filed", "Mailed 4 letters"] and tab.is_disabled("Undo")

  resend(tab, rosa)
  tab.reload()
  expect next_step(tab) == waiting_for("Mar 23")
  expect mailed_on(tab, "Mar 5") == [rosa] and mailed_on(tab, "Mar 1").size == 3
  expect history(tab) == ["Filed", "Mailed 4 letters", "Sent again to {rosa}"]
  for link in ["Print the letters", "Sent again to {rosa}"] {
    tab.click(link)
    expect tab.texts(css("h1, address"))
      == ["1 letter, dated Mar 5, 2027", "{rosa} PO Box 12, Alder Mills"]
    tab.back()
  }

  tab.click("Mailed 4 letters")
  expect tab.count(css(".letter")) == 4
  expect tab.texts(css("address")).has("{rosa} 50 Mill Street, Alder Mills")

  later = reopen_at(tab, "2027-03-23", "/cases/6")
  for step in ["Record decision", "Close the case"] { later.click(step) }

  expect next_step(later)[0] == "Approved"
}

test "the new letter is about the case as it stands, so work that's put back needs another" {
  set_time_limit(120s)
  tab = booked("/cases/4", "Book Apr 6")
  for step in ["Amend", "Remove Repaint", "Save amendment"] { tab.click(step) }

  resend(tab, "Harlow Rentals LLC")
  tab.click("Print the letters")
  expect tab.texts(css(".letter li")) == ["Replace a porch (New deck and rails, in cedar)"]
  expect tab.has_text(css(".grounds"), "12 Elm Street, 16 Elm Street, and 43 Mill Street.")
  tab.back()
  for step in ["Amend", "Add Repaint"] { tab.click(step) }

  tab.type("Details of Repaint", "Sage green with cream trim")
  tab.click("Save amendment")
  expect next_step(tab)
    == ["Fresh notices needed", "Mail 1 letter by Mar 22 to make the Apr 6 hearing."]
  for step in ["Mail 1 letter", "Record and book"] { tab.click(step) }

  expect history(tab)[2..] == [
    "Mailed 9 letters",
    "Amended",
    "Sent again to Harlow Rentals LLC",
    "Amended",
    "Mailed 1 letter",
  ]
  tab.click("Print the letters")
  expect tab.texts(css("address strong")) == ["Harlow Rentals LLC"]
}

test "a letter can be sent again more than once, and Undo takes back the last" {
  set_time_limit(120s)
  millrace = "Millrace Partners"
  earlier = reopen_at(booked("/cases/5", "Mail 8 letters"), "2027-03-10", "/cases/5")
  resend(earlier, millrace)
  tab = reopen_at(earlier, "2027-03-12", "/cases/5")
  resend(tab, millrace)
  line = "Sent again to {millrace} For the Apr 20, 2027 hearing"
  expect tab.texts(css(".history li"))[4..] == ["{line} Mar 10, 2027", "{line} Mar 12, 2027"]
  expect mailed_on(tab, "Mar 12") == [millrace]
  tab.click("Undo")
  expect mailed_on(tab, "Mar 10") == [millrace] and history(tab).size == 5
}

test "only the page of a case that's waiting on its letters offers to send one again" {
  set_time_limit(120s)
  page = each("1", "2", "3", "4", "4/amend", "5", "6", "7")
  offers = open_tab("/cases/{page}").count(css("button", text: "Send again"))
  expect offers == if page == "4" { 9 } else { 0 }
}

test "a continued case has nothing to send again, until it has lapsed and letters have gone out" {
  set_time_limit(120s)
  tab = open_tab("/cases/3")
  continue_to(tab, "Apr 6")
  expect next_step(tab)[0] == "Awaiting hearing" and not tab.is_visible("Send again")
  edit_hearing(tab, "Apr 6", "Time and place", "7:00 pm, Library")
  tab.visit("/cases/3")
  expect next_step(tab)[1]
    == "The continuance to Apr 6 has lapsed. Mail 11 letters by Mar 22 to make the Apr 6 hearing."
  for step in ["Mail 11 letters", "Record and book"] { tab.click(step) }

  resend(tab, "Jonah Weiss")
  tab.click("Print the letters")
  expect tab.texts(css("address strong")) == ["Jonah Weiss"]
  later = reopen_at(tab, "2027-04-06", "/cases/3")
  continue_to(later, "May 18")
  expect next_step(later)[1]
    == "Continued from Apr 6 to the May 18 hearing, which needs no letters."
}

const too_late = "A letter mailed today wouldn't leave the full notice period."

test "after the last day to mail, the page says why it won't send a letter again" {
  tab = open_tab("/cases/4")
  tab.click("Send again to Felix Novak")
  expect tab.has_text(css(".toast"), too_late) and tab.count(css("dialog")) == 0
  expect next_step(tab) == waiting_for("Mar 9") and tab.is_disabled("Undo")
}

test "the last day to mail can end while the question is on the screen" {
  set_time_limit(120s)
  tab = reopen_at(booked("/cases/6", "Mail 4 letters"), "2027-03-08 23:59", "/cases/6")
  tab.click("Send again to {rosa}")
  wait(2m)
  tab.click("Record the letter")
  expect tab.has_text(css(".toast"), too_late) and history(tab) == ["Filed", "Mailed 4 letters"]
}

test "no letter is recorded if another tab has changed the case or the owner meanwhile" {
  set_time_limit(120s)
  tab = booked("/cases/6", "Mail 4 letters")
  tab.click("Send again to {rosa}")
  other = open_tab("/cases/6")
  change = each("withdraw", "readdress", "send", "move")
  match change {
    "withdraw" => for step in ["Withdraw", "Close the case"] { other.click(step) }
    "readdress" => readdress(other, rosa, "PO Box 12")
    "send" => resend(other, rosa)
    else => for step in ["Book Apr 6", "Record and book"] { other.click(step) }
  }

  theirs = tab.stored(:unsent, "register")
  tab.click("Record the letter")
  is_unchanged = theirs is not none and tab.stored(:unsent, "register") == theirs
  expect is_unchanged
  why = if change == "withdraw" { "This case is already closed." } else { "changed in another tab" }
  expect tab.has_text(css("body"), why)
}

test "a midnight while the question is open isn't another tab's change" {
  set_time_limit(120s)
  tab = reopen_at(booked("/cases/6", "Mail 4 letters"), "2027-03-01 23:59", "/cases/6")
  tab.click("Send again to {rosa}")
  wait_until("2027-03-02 00:01")
  tab.click("Record the letter")
  expect mailed_on(tab, "Mar 2") == [rosa]
  tab.click("Print the letters")
  expect tab.texts(css("h1")) == ["1 letter, dated Mar 2, 2027"]
}
