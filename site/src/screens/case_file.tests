import test_tabs { css, open_tab, role }
import ../helpers { next_step, notice_list, open_sample_at, reopen_at, sell }

with test_tabs

// 14 Elm Street runs from 130, 215 to 220, 345. Its neighbors are 90 feet wide, and the street 50.
// So 18 Elm is 90 feet off, and 17 Elm, across the corner, is out of range at 103.
test "a protected porch gets a hearing, and each owner in range is listed once" {
  tab = open_tab("/")
  tab.click(role(:link, "14 Elm Street"))
  expect tab.texts(css(".work .level")) == ["No review", "Public hearing"]
  expect tab.texts(css(".findings dd")) == [
    "Public hearing",
    "Replace a porch: touches the protected porch",
    "9 owners",
    "11 parcels within 100 ft",
    "Mar 9, 2027",
    "Booked, with full notice",
  ]
  expect notice_list(tab).map(row => row.line()) == [
    "Marguerite Ellison | 14 Elm Street | 0 ft | Mailed Feb 17 Send again",
    "Harlow Rentals LLC | 12 Elm Street, 16 Elm Street, 43 Mill Street | 0 ft | Mailed Feb 17 Send again",
    "Felix Novak | 41 Mill Street | 0 ft | Mailed Feb 17 Send again",
    "Ruth Abernathy | 45 Mill Street | 0 ft | Mailed Feb 17 Send again",
    "Beatrice Lund | 11 Elm Street | 50 ft | Mailed Feb 17 Send again",
    "Samuel Okafor | 13 Elm Street | 50 ft | Mailed Feb 17 Send again",
    "Noor and Idris Rahman | 15 Elm Street | 50 ft | Mailed Feb 17 Send again",
    "Priya Natarajan | 18 Elm Street | 90 ft | Mailed Feb 17 Send again",
    "Alder Mills Library | 47 Mill Street | 90 ft | Mailed Feb 17 Send again",
  ]
}

test "with no hearing left to go to, every owner in range is due a letter" {
  earlier = open_tab("/cases/4")
  earlier.click("Withdraw")
  earlier.click("Close the case")
  tab = reopen_at(earlier, "2028-03-01", "/cases/4")
  tab.click("Reopen")
  expect tab.is_visible("No hearing on the calendar can take this case. Schedule another.")
  expect tab.texts(css(".findings dt + dd")) == ["Public hearing", "9 owners", "None eligible"]
  expect notice_list(tab).count(row => row.letter == "Due: told of a different hearing") == 9
}

test "the Hearing box gives the last day to mail, which is called today only on that day" {
  set_time_limit(120s)
  (day, deadline) =
    each(("2027-03-01", "by Mar 20"), ("2027-03-19", "by Mar 20"), ("2027-03-20", "today"))
  expect open_sample_at(day, "/cases/5").texts(css(".findings dd"))[4..]
    == ["Apr 20, 2027", "Earliest eligible if letters go out {deadline}"]
}

test "a case that has lost its hearing says so once that day is past, on its own page alone" {
  set_time_limit(120s)
  earlier = open_tab("/")
  sell(earlier, "13")
  to_mail = "Mail 9 letters by Mar 22 to make the Apr 6 hearing."
  no_hearing = "No hearing on the calendar can take this case. Schedule another."
  lost = "It can't be decided on the Mar 9 hearing. "
  (day, opening, step) = each(
    ("2027-03-09", "", to_mail),
    ("2027-03-10", lost, to_mail),
    ("2027-05-30", lost, no_hearing),
  )
  expect next_step(reopen_at(earlier, day, "/cases/4"))
    == ["Fresh notices needed", "{opening}{step}"]
  expect open_tab("/").texts(css(".open-cases strong, .open-cases small"))[..2]
    == ["14 Elm Street · Fresh notices needed", step]
}

test "the map shows the reach of the notice, and measures the owner that's pointed at" {
  tab = open_tab("/cases/4")
  expect tab.texts(css(".tint-site .house-number")) == ["14"]
  expect tab.texts(css(".tint-told .house-number")).join(" ") == "11 13 15 12 16 18 41 43 45 47"
  expect tab.attribute(css(".reach"), "points") == "130,215 220,215 220,345 130,345"
  expect tab.attribute(css(".reach"), "stroke-width") == "200"
  tab.hover(css("td", text: "Priya Natarajan"))
  expect tab.texts(css(".tape")) == ["90 ft"]
}

test "the distance to an owner's farther parcel can be read without a pointer" {
  tab = open_tab("/cases/7/amend")
  tab.click("Add Demolish a building")
  expect tab.has_text(css(".notice-list"), "12 Elm Street (183 ft)")
}

test "whatever the map measures for an owner is in their row too" {
  set_time_limit(120s)
  tab = open_tab("/cases/7/amend")
  tab.click("Add Demolish a building")
  var measured = 0
  for row in notice_list(tab) {
    tab.hover(css("td", text: row.owner))
    for tape in tab.texts(css(".tape")) {
      expect row.distance == tape or row.parcels.contains("({tape})")
      measured += 1
    }
  }

  expect measured > 0
}

test "the same work on an ordinary porch needs only a signature" {
  tab = open_tab("/cases/7")
  expect tab.texts(css(".findings dd"))
    == ["Staff review", "Replace a porch: on a contributing property", "Not needed", "Not needed"]
  expect tab.count(css(".reach")) == 0
}

test "a case that doesn't exist says so" {
  expect open_tab("/cases/99").is_visible("There's no such case")
}
