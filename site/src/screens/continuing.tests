// Page tests begin on March 1, 2027. Case 3, at 34 Elm Street, was heard on February 23.
import test_tabs { BrowserTab, css, open_tab, role }
import ../helpers {
  amend_details, continue_to, edit_hearing, go_to_parcel, history, next_step, no_session,
  notice_list, open_sample_at, reopen_at, sell, set_period, wait_until,
}

with test_tabs

fn case_3_continued_to(day: Str) -> BrowserTab {
  tab = open_tab("/cases/3")
  continue_to(tab, day)
  tab
}

// Each session that the dialog lists, with why it's ruled out if it is.
fn sessions(tab: BrowserTab) -> List<Text> {
  tab.click("Continue the hearing")
  shown = tab.texts(css(".sessions strong, .sessions .muted"))
  expect tab.count(css(".sessions input:disabled")) == tab.count(css(".sessions .muted"))
  tab.click("Cancel")
  shown
}

fn waiting(from: Str, to: Str) -> List<Text> {
  ["Awaiting hearing", "Continued from {from} to the {to} hearing, which needs no letters."]
}

fn ended(letters: Int, last_day: Str, day: Str, opening: Str = "") -> List<Text> {
  step = "Mail {letters} letters by {last_day} to make the {day} hearing."
  ["Fresh notices needed", "{opening}{step}"]
}

fn lapsed(to: Str, letters: Int, last_day: Str, day: Str) -> List<Text> {
  ended(letters, last_day, day, opening: "The continuance to {to} has lapsed. ")
}

fn newcomers(tab: BrowserTab) -> List<Text> {
  notice_list(tab).filter(row => row.letter == "In range since the hearing").map(row => row.owner)
}

// The cases on February 23's agenda, and then its seats.
fn february_23(tab: BrowserTab) -> List<Text> {
  tab.visit("/hearings")
  tab.click("Past")
  card = tab.texts(css("article h2")).find("Tue, Feb 23, 2027") else panic("it's been called off")
  tab.texts(css("article:nth-of-type({card + 1}) :is(a, .stage, .seats)"))
}

const beyond = "Beyond the limit"

// Case 3's work, with its details as they were heard, and as they weren't.
const addition = "Build an addition"
const one_story = "A one-story kitchen at the rear"
const two_story = "A two-story kitchen at the rear"

test "only a case that's ready to be decided offers to continue its hearing" {
  set_time_limit(120s)
  id = each(3..=7)
  expect open_tab("/cases/{id}").is_visible("Continue the hearing") == (id == 3)
}

test "a continued case waits for its new session with no letters, and is decided there" {
  set_time_limit(120s)
  tab = open_tab("/cases/3")
  expect sessions(tab) == ["Mar 9", "Mar 23", "Apr 6", "Apr 20", "May 4", beyond, "May 18", beyond]
  continue_to(tab, "Mar 9", reason: "Site visit")
  tab.reload()
  expect next_step(tab) == waiting("Feb 23", "Mar 9")
  expect tab.count(css(".next-step button, .next-step a")) == 0
  expect tab.texts(css(".findings dd"))[4..] == ["Mar 9, 2027", "Continued from Feb 23"]

  tab.click("Hearings")
  expect tab.texts(css(".seats"))[0] == "3 of 3 booked"
  expect february_23(tab) == ["34 Elm Street", "Continued to Mar 9", "1 of 3 booked"]
  for step in ["Edit Feb 23, 2027", "Call it off"] { tab.click(step) }

  expect tab.is_visible("A case was continued from this hearing, so it has to stay.")

  later = reopen_at(tab, "2027-03-09", "/cases/3")
  later.click("Record decision")
  later.click("Close the case")
  expect later.texts(css(".history li")) == [
    "Filed Build an addition (A one-story kitchen at the rear) Feb 1, 2027",
    "Mailed 11 letters For the Feb 23, 2027 hearing Feb 3, 2027",
    "Continued From Feb 23, 2027 to Mar 9, 2027. Site visit Mar 1, 2027",
    "Approved Mar 9, 2027",
  ]
  expect february_23(later) == ["34 Elm Street", "Continued to Mar 9", "1 of 3 booked"]
}

test "a sale and a longer period leave a continuance standing, and its limit runs from the first" {
  set_time_limit(120s)
  tab = case_3_continued_to("Mar 9")
  sell(tab, "36")
  set_period(tab, "21")
  tab.visit("/cases/3")
  expect next_step(tab) == waiting("Feb 23", "Mar 9") and newcomers(tab) == ["Zed Newcomb"]
  expect tab.texts(css(".notice-list .success")) == List.filled(10, Text("Mailed Feb 3"))

  later = reopen_at(tab, "2027-03-10", "/cases/3")
  expect next_step(later)[0] == "Decision to record" and newcomers(later) == ["Zed Newcomb"]
  expect sessions(later) == ["Mar 23", "Apr 6", "Apr 20", "May 4", beyond, "May 18", beyond]
  continue_to(later, "Apr 20")
  expect next_step(later) == waiting("Mar 9", "Apr 20") and newcomers(later) == ["Zed Newcomb"]
}

fn set_limit(tab: BrowserTab, days: Int) {
  tab.click("Rules")
  tab.type("Longest continuance", "{days}")
  tab.click("Save the limit")
  tab.visit("/cases/3")
}

test "a session needs a seat and has to be within the limit, which spares a recorded continuance" {
  set_time_limit(120s)
  tab = open_tab("/")
  edit_hearing(tab, "Mar 9", "Cases it can hear", "2")
  set_limit(tab, 27)
  expect sessions(tab)[..4] == ["Mar 9", "Agenda is full", "Mar 23", beyond]
  tab.click("Continue the hearing")
  expect tab.is_visible(no_session) and tab.count(css(".sessions input:disabled")) == 6
  expect tab.is_disabled("Record the continuance")
  tab.click("Cancel")

  set_limit(tab, 55)
  expect sessions(tab)[2..6] == ["Mar 23", "Apr 6", "Apr 20", beyond]
  set_limit(tab, 56)
  continue_to(tab, "Apr 20")
  set_limit(tab, 1)
  expect next_step(tab) == waiting("Feb 23", "Apr 20")
}

test "work that wasn't heard makes a continuance lapse, until it's put back in time" {
  set_time_limit(120s)
  tab = case_3_continued_to("Mar 9")
  letters = "11 letters to mail: 11 owners told of different work."
  timing = "It loses the Mar 9 hearing, and the earliest is now Mar 23."
  expect amend_details(tab, addition, two_story) == ["Fresh notices needed", "{letters} {timing}"]
  expect tab.is_visible("Notices are now due for HD-2027-003.")
  expect next_step(tab) == lapsed("Mar 9", 11, "Mar 8", "Mar 23")

  if each(true, false) {
    expect amend_details(tab, addition, one_story)
      == ["No fresh notices needed", "The continuance covers this work. The Mar 9 hearing stands."]
    expect next_step(tab) == waiting("Feb 23", "Mar 9")
  } else {
    later = reopen_at(tab, "2027-03-10", "/cases/3")
    expect amend_details(later, addition, one_story)[0] == "Fresh notices needed"
    expect next_step(later)
      == ended(11, "Mar 22", "Apr 6", opening: "It can't be decided on the Mar 9 hearing. ")
    expect not later.is_visible("Record decision") and not later.is_visible("Continue the hearing")
  }
}

test "a new place makes a continuance lapse, and its letters make a new first session" {
  set_time_limit(120s)
  tab = case_3_continued_to("Apr 6")
  edit_hearing(tab, "Apr 6", "Time and place", "7:00 p.m., Town Hall")
  expect tab.is_visible("Hearing saved.") and not tab.has_text(css("body"), "Notices are now due")
  edit_hearing(tab, "Apr 6", "Time and place", "7:00 pm, Library")
  expect tab.is_visible("Notices are now due for HD-2027-003.")
  tab.visit("/cases/3")
  expect next_step(tab) == lapsed("Apr 6", 11, "Mar 22", "Apr 6")
  expect tab.is_visible("Still possible if letters go out by Mar 22")
  for step in ["Mail 11 letters", "Record and book", "Print the letters"] { tab.click(step) }

  expect tab.count(css(".letter")) == 11
  expect tab.texts(css(".letter"))[0].contains("April 6, 2027, at 7:00 pm, Library")
  later = reopen_at(tab, "2027-04-06", "/cases/3")
  continue_to(later, "May 18")
  expect next_step(later) == waiting("Apr 6", "May 18")
}

fn change_34_elm(tab: BrowserTab, button: Str) {
  go_to_parcel(tab, "34")
  tab.click(button)
  tab.click("Save parcel")
  tab.visit("/cases/3")
}

test "a stricter level makes a continuance lapse, and the end of its booking ends it for good" {
  set_time_limit(120s)
  tab = case_3_continued_to("Mar 23")
  change_34_elm(tab, "Protect Roof")
  expect next_step(tab) == lapsed("Mar 23", 14, "Mar 20", "Apr 20")
  change_34_elm(tab, "Stop protecting Roof")
  expect next_step(tab) == waiting("Feb 23", "Mar 23")

  if each(true, false) {
    for step in ["Hearings", "Edit Mar 23, 2027", "Call it off"] { tab.click(step) }

    tab.visit("/cases/3")
    expect next_step(tab) == ended(11, "Mar 22", "Apr 6")
  } else {
    for step in ["Withdraw", "Close the case", "Reopen"] { tab.click(step) }

    expect next_step(tab) == ended(11, "Mar 8", "Mar 23")
  }

  expect not tab.is_visible("Record decision")
  expect february_23(tab) == ["34 Elm Street", "Continued to Mar 23", "1 of 3 booked"]
}

test "a case that's continued on its hearing's day was heard, even if that's undone the next day" {
  set_time_limit(120s)
  earlier = open_tab("/cases/5")
  for step in ["Mail 8 letters", "Record and book"] { earlier.click(step) }

  tab = reopen_at(earlier, "2027-04-20 23:58", "/cases/5")
  expect sessions(tab)
    == ["Apr 20", "The session just held", "May 4", "Not the full committee", "May 18"]
  continue_to(tab, "May 18")
  expect tab.texts(css(".verdict"))
    == ["Inside the notice period", "Not the full committee", "Booked"]
  sell(tab, "63")
  tab.click("Cases")
  tab.click(css(".row-link", text: "64 Mill Street"))
  expect next_step(tab) == waiting("Apr 20", "May 18") and newcomers(tab) == ["Zed Newcomb"]

  wait_until("2027-04-21 00:01")
  for _ in ["the sale", "the new owner", "the continuance"] { tab.click("Undo") }

  expect next_step(tab) == ["Decision to record", "Record what the committee decided on Apr 20."]
  expect sessions(tab)[0] == "May 4" and not tab.has_text(css(".history"), "Continued")
  tab.click("Redo")
  expect next_step(tab) == waiting("Apr 20", "May 18")
}

test "a day's continuances are listed in order among its decisions, amendments and mailings" {
  set_time_limit(120s)
  earlier = open_tab("/cases/3")
  for step in ["Record decision", "Close the case"] { earlier.click(step) }

  tab = reopen_at(earlier, "2027-03-09", "/cases/3")
  tab.click("Reopen")
  continue_to(tab, "Mar 9")
  for step in ["Record decision", "Close the case", "Reopen"] { tab.click(step) }

  continue_to(tab, "Apr 6")
  amend_details(tab, addition, two_story)
  for step in ["Mail 11 letters", "Record and book"] { tab.click(step) }

  expect history(tab)[2..] == [
    "Approved", "Reopened", "Continued", "Approved", "Reopened", "Continued", "Amended",
    "Mailed 11 letters",
  ]
}

test "a hearing isn't continued if another tab has changed the case, or taken the seat" {
  set_time_limit(120s)
  (tab, other) = (open_tab("/cases/3"), open_tab("/cases/3"))
  tab.click("Continue the hearing")
  tab.click(role(:radio, "Mar 9"))
  refusal = if each(true, false) {
    amend_details(other, addition, "A One-story kitchen at the rear")
    "changed in another tab"
  } else {
    edit_hearing(other, "Mar 9", "Cases it can hear", "2")
    "That hearing can't take this case any more."
  }

  tab.click("Record the continuance")
  expect tab.has_text(css(".toast"), refusal) and next_step(tab)[0] == "Decision to record"
}

test "a midnight while the dialog is open isn't another tab's change" {
  set_time_limit(120s)
  tab = open_sample_at("2027-03-09 23:59", "/cases/4")
  for step in ["Continue the hearing", role(:radio, "Mar 23")] { tab.click(step) }

  wait_until("2027-03-10 00:01")
  tab.click("Record the continuance")
  expect next_step(tab) == waiting("Mar 9", "Mar 23")
  expect tab.texts(css(".history li"))[2..]
    == ["Continued From Mar 9, 2027 to Mar 23, 2027. Mar 10, 2027"]
}
