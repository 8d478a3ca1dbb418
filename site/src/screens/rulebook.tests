import test_tabs { css, open_tab, role }

with test_tabs

test "each cell changes its own column, and open cases follow while closed ones don't" {
  tab = open_tab("/rules")
  tab.type("Replace a porch, non-contributing", "No review")
  tab.type("Replace a porch, contributing", "Full committee")
  tab.type("Replace a porch, protected", "Staff review")
  tab.type("Replace windows, landmark", "No review")
  columns = ["non-contributing", "contributing", "landmark", "protected"]
  expect columns.map(it => tab.value("Replace a porch, {it}"))
    == ["exempt", "full", "hearing", "staff"]
  expect tab.value("Replace windows, landmark") == "exempt"
  tab.click("Cases")
  tab.click("Case")
  (staff, hearing, full) = ("Staff review", "Public hearing", "Full committee")
  expect tab.texts(css("tbody .level")) == [hearing, staff, hearing, full, full, hearing, full]
}

test "a new kind of work can be applied for" {
  tab = open_tab("/rules")
  tab.click("Add a kind of work")
  tab.type("Name", "Hang a sign")
  tab.click(role(:checkbox, "Storefront"))
  tab.click("Save row")
  tab.type("Hang a sign, protected", "Full committee")
  tab.visit("/cases/6/amend")
  tab.click("Add Hang a sign")
  expect tab.texts(css(".findings dd"))[..2]
    == ["Full committee", "Hang a sign: touches the protected storefront"]
}

test "a longer distance reaches another neighbor, and can't pass the full committee's" {
  tab = open_tab("/rules")
  tab.type("Public hearing feet", "201")
  tab.click("Save notice rules")
  expect tab.has_text(css(".alert.danger"), "can't be nearer or shorter")
    and tab.is_disabled("Undo")
  tab.type("Public hearing feet", "103")
  tab.click("Save notice rules")
  tab.click("Undo")
  expect tab.value("Public hearing feet") == "100"
  tab.click("Redo")
  tab.visit("/cases/4")
  expect tab.is_visible("12 parcels within 103 ft") and tab.is_visible("Walter Finch")
}

test "a longer distance lists more owners for a heard case, who are owed nothing unless it's reheard" {
  set_time_limit(120s)
  tab = open_tab("/rules")
  tab.type("Public hearing feet", "200")
  tab.click("Save notice rules")
  tab.visit("/cases/3")
  expect tab.texts(css(".notice-list .success")).size == 11
  expect tab.texts(css(".notice-list .muted")) == List.filled(3, Text("In range since the hearing"))
  tab.click("Amend")
  tab.click("Add Repaint")
  expect tab.count(css(".notice-list .warning")) == 14
  tab.click("Remove Repaint")
  tab.click("Cancel")
  tab.click("Book Mar 23")
  expect tab.is_visible("Record 14 letters as mailed today?")
  tab.click("Record and book")
  expect tab.texts(css(".notice-list .success")) == List.filled(14, Text("Mailed Mar 1"))
}

// From March 1, 22 days rule out March 23, and 50 rule out April 20.
test "each level's notice period is the one that was typed for it" {
  tab = open_tab("/rules")
  tab.type("Public hearing days", "22")
  tab.type("Full committee days", "21")
  expect tab.has_text(css(".alert.danger"), "can't be nearer or shorter")
  tab.type("Full committee days", "50")
  tab.type("Full committee feet", "100")
  tab.click("Save notice rules")
  tab.visit("/cases/6")
  expect tab.is_visible("Mail 4 letters by Mar 14 to make the Apr 6 hearing.")
  tab.visit("/cases/5")
  expect tab.is_visible("Mail 4 letters by Mar 28 to make the May 18 hearing.")
}

test "the longest continuance is from 1 to 365 days, and its field follows Undo" {
  tab = open_tab("/rules")
  for days in ["0", "366", ""] {
    tab.type("Longest continuance", days)
    tab.click("Save the limit")
    expect tab.is_disabled("Undo")
  }

  tab.type("Longest continuance", "365")
  tab.click("Save the limit")
  expect tab.is_visible("Limit saved.")
  tab.click("Undo")
  expect tab.value("Longest continuance") == "60"
}

test "renaming a row changes no case's review, wording or notice, and a row in use stays" {
  tab = open_tab("/rules")
  tab.click("Replace a porch")
  tab.click("Remove")
  expect tab.has_text(css(".toast"), "has to stay in the table")
  tab.type("Name", "Rebuild a porch")
  tab.click("Save row")
  expect tab.is_visible("Rebuild a porch")
  tab.visit("/cases/4")
  expect tab.is_visible("Awaiting hearing")
  expect tab.texts(css(".findings dd"))[..2]
    == ["Public hearing", "Replace a porch: touches the protected porch"]
}

test "renaming a row doesn't take back a stricter level that another tab has set" {
  (first, second) = (open_tab("/rules"), open_tab("/rules"))
  first.click("Replace a porch")
  second.type("Replace a porch, contributing", "Full committee")
  first.type("Name", "Rebuild a porch")
  first.click("Save row")
  second.visit("/cases/7")
  expect second.texts(css(".work .level")) == ["Full committee"]
}
