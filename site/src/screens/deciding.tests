import test_tabs { css, open_tab, wait }
import ../helpers { history, next_step, open_sample_at, reopen_at }

with test_tabs

test "a case that's been heard can be decided, and reopened" {
  tab = open_tab("/cases/3")
  tab.click("Record decision")
  tab.type("Outcome", "Denied")
  tab.type("Conditions or reasons", "It's too tall.")
  tab.click("Close the case")
  expect next_step(tab) == ["Denied", "Public hearing, closed on Mar 1, 2027. It's too tall."]
  expect not tab.is_visible("Amend")
  tab.click("Reopen")
  expect tab.is_visible("Decision to record") and tab.is_visible("Amend")
}

test "a click beside the dialog doesn't throw away a decision's conditions" {
  tab = open_tab("/cases/3")
  tab.click("Record decision")
  tab.type("Conditions or reasons", "The roof is to be slate.")
  tab.point_at(css("dialog"), -40.0, 5.0)
  tab.pointer_down()
  tab.pointer_up()
  tab.click("Keep editing")
  tab.click("Close the case")
  expect tab.has_text(css(".history"), "The roof is to be slate.")
}

test "a decision and its conditions stay in the history when the case is reopened" {
  tab = open_tab("/cases/1")
  tab.click("Reopen")
  tab.reload()
  expect tab.texts(css(".history li"))[2..]
    == ["Approved The old glass is to be reused. Jan 26, 2027", "Reopened Mar 1, 2027"]
}

test "a day's decisions are listed in order among its amendments and mailings" {
  set_time_limit(120s)
  tab = open_tab("/cases/6")
  for step in [
    "Withdraw", "Close the case", "Reopen", "Amend", "Add Repaint", "Save amendment", "Withdraw",
    "Close the case", "Reopen", "Mail 4 letters", "Record and book", "Withdraw", "Close the case",
  ] {
    tab.click(step)
  }

  expect history(tab) == [
    "Filed", "Withdrawn", "Reopened", "Amended", "Withdrawn", "Reopened", "Mailed 4 letters",
    "Withdrawn",
  ]
}

test "a decision isn't offered until the day of the hearing" {
  tab = open_sample_at("2027-03-08 23:59", "/cases/4")
  expect not tab.is_visible("Record decision")
  wait(2m)
  expect tab.is_visible("Record decision")
}

test "a full committee's case is recorded as the full committee's" {
  earlier = open_tab("/cases/5")
  earlier.click("Book Apr 20")
  earlier.click("Record and book")
  tab = reopen_at(earlier, "2027-04-20", "/cases/5")
  tab.click("Record decision")
  tab.click("Close the case")
  expect next_step(tab) == ["Approved", "Full committee, closed on Apr 20, 2027."]
}

test "withdrawing a case frees its seat" {
  tab = open_tab("/cases/4")
  tab.click("Withdraw")
  tab.click("Close the case")
  expect tab.texts(css(".next-step h2")) == ["Withdrawn"]
  tab.visit("/cases/6")
  expect tab.texts(css(".choices small"))[0] == "Regular session · 1 of 3 booked"
}
