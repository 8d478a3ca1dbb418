// In page tests, today is Monday, March 1, 2027.
import test_tabs { css, open_tab }

with test_tabs

test "the cases that need the clerk come first" {
  tab = open_tab("/")
  expect tab.texts(css("tbody .stage")) == [
    "Fresh notices needed",
    "Notices to mail",
    "Decision to record",
    "Ready to sign",
    "Awaiting hearing",
    "Approved",
    "Approved",
  ]
  expect tab.texts(css("tbody .level")) == [
    "Full committee", "Public hearing", "Public hearing", "Staff review", "Public hearing",
    "Public hearing", "Staff review",
  ]
}

test "the map draws every parcel, and pins each open case on its own" {
  tab = open_tab("/")
  expect tab.count(css(".lot")) == 37
  expect tab.texts(css(".pin")) == ["4", "7", "3", "6", "5"]

  // Case 4 is at 14 Elm Street, which runs from 130, 215 to 220, 345.
  expect tab.attribute(css(".pin.stage-waiting"), "transform") == "translate(175 288)"
}
