import test_tabs { css, open_tab, wait }
import ../helpers { add_owner }

with test_tabs

test "an owner's new address goes on new letters, and not on those already mailed" {
  tab = open_tab("/")
  tab.click("Owners")
  tab.click("Harlow Rentals LLC")
  tab.type("Address for letters", "PO Box 9")
  tab.click("Save owner")
  tab.type("Search", "harlow")
  owned = "12 Elm Street, 16 Elm Street, 43 Mill Street, 56 Mill Street"
  expect tab.texts(css("tbody td")) == ["Harlow Rentals LLC", "PO Box 9", owned]

  tab.visit("/cases/4")
  expect tab.is_visible("Awaiting hearing")
  tab.visit("/cases/4/letters/1")
  expect not tab.has_text(css("main"), "PO Box 9")
  tab.visit("/cases/6")
  tab.click("Mail 4 letters")
  tab.click("Record and book")
  tab.click("Print the letters")
  expect tab.has_text(css("main"), "PO Box 9")
}

test "a second record of an owner is refused, and what was typed stays" {
  tab = open_tab("/owners")
  tab.click("Add owner")
  tab.type("Name", "Harlow Rentals, L.L.C.")
  expect tab.is_disabled("Save owner")
  tab.type("Address for letters", "12 elm street alder mills")
  tab.click("Save owner")
  expect tab.has_text(css(".toast"), "already listed")
  expect tab.value("Name") == "Harlow Rentals, L.L.C."
}

test "between two digits of an owner's address, a period, a comma and a space are all one gap" {
  set_time_limit(120s)
  tab = open_tab("/owners")
  tab.type("Search", "Ann Lund")
  add_owner(tab, "Ann Lund", "Lot 1.5")
  for address in ["Lot 1 5", "Lot 1,5"] {
    wait(15s)
    add_owner(tab, "Ann Lund", address)
    expect tab.has_text(css(".toast"), "That owner is already listed.")
    tab.click("Cancel")
  }

  add_owner(tab, "Ann Lund", "Lot 15")
  expect tab.texts(css("tbody td")).filter(it => it.starts_with("Lot")) == ["Lot 1.5", "Lot 15"]
}

test "an owner who has land can't be removed" {
  tab = open_tab("/owners")
  tab.click("Arthur Quill")
  tab.click("Remove")
  expect tab.has_text(css(".toast"), "still has a parcel")
}
