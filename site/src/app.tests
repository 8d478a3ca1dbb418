// In page tests, today is Monday, March 1, 2027.
import test_tabs { css, open_tab }

with test_tabs

test "the cases that need the clerk come first" {
  tab = open_tab("/")
  expect tab.texts(css("tbody .stage")) == [
    "Fresh notices needed",
    "Notices to mail",
    "Decision to record",
    "Ready to sign",
    "Awaiting hearing",
    "Approved",
    "Approved",
  ]
  expect tab.texts(css("tbody .level")) == [
    "Full committee", "Public hearing", "Public hearing", "Staff review", "Public hearing",
    "Public hearing", "Staff review",
  ]
}
