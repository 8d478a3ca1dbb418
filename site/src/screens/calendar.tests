import test_tabs { css, open_tab, role }

with test_tabs

test "each hearing lists its own cases" {
  tab = open_tab("/hearings")
  expect tab.texts(css("article h2"))[..2] == ["Tue, Mar 9, 2027", "Tue, Mar 23, 2027"]
  expect tab.texts(css("article:first-of-type .agenda a")) == ["14 Elm Street", "64 Mill Street"]
  expect tab.texts(css(".agenda .stage")) == ["Awaiting hearing", "Fresh notices needed"]
  expect tab.texts(css(".seats"))[..2] == ["2 of 3 booked", "0 of 3 booked"]
  tab.click("Past")
  expect tab.texts(css(".agenda a")) == ["34 Elm Street", "25 Elm Street"]
}

test "a hearing on the last day of the notice period isn't offered, but one a day later is" {
  tab = open_tab("/hearings")
  for date in ["2027-03-16", "2027-03-15"] {
    tab.click("Schedule a hearing")
    tab.type("Date", date)
    tab.click("Save hearing")
  }

  tab.visit("/cases/6")
  expect tab.texts(css(".verdict"))[1..3] == ["Inside the notice period", "Book Mar 16"]
  expect tab.is_visible("Mail 4 letters today to make the Mar 16 hearing.")
}

test "an agenda can't shrink below its cases, and a new place needs fresh notices" {
  tab = open_tab("/hearings")
  tab.click("Edit Mar 9, 2027")
  tab.type("Cases it can hear", "1")
  tab.click("Save hearing")
  expect tab.is_visible("More cases than that are already on the agenda.")
  tab.type("Cases it can hear", "2")
  tab.type("Time and place", "6:00 pm, Library")
  tab.click("Save hearing")
  expect tab.is_visible("Notices are now due for HD-2027-004.")
}

test "calling off a hearing moves its cases on" {
  tab = open_tab("/hearings")
  tab.click("Edit Mar 9, 2027")
  tab.click("Call it off")
  tab.visit("/cases/4")
  expect tab.is_visible("Mail 9 letters by Mar 8 to make the Mar 23 hearing.")
}

test "a session is the full committee's just when its box is ticked, and an edit keeps that" {
  tab = open_tab("/hearings")
  for day in ["Apr 6", "Apr 20"] {
    tab.click("Edit {day}, 2027")
    tab.click(role(:checkbox, "The full committee sits"))
    tab.click("Save hearing")
  }

  tab.click("Edit May 18, 2027")
  tab.type("Cases it can hear", "5")
  tab.click("Save hearing")
  tab.visit("/cases/5")
  regular = "Not the full committee"
  expect tab.texts(css(".verdict"))[2..] == ["Book Apr 6", regular, regular, "Book May 18"]
}
