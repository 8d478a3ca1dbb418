import test_tabs { BrowserTab, css, open_tab }
import ../helpers { go_to_parcel, history }

with test_tabs

test "an owner of three parcels gets one letter, which names them all" {
  tab = open_tab("/cases/4")
  expect history(tab) == ["Filed", "Mailed 9 letters"]
  expect tab.texts(css(".history time")) == ["Feb 15, 2027", "Feb 17, 2027"]
  tab.click("Print the letters")
  expect tab.count(css(".letter")) == 9
  expect tab.texts(css("address strong")).count(name => name == "Harlow Rentals LLC") == 1
  letter = tab.texts(css(".letter"))[3]
  expect letter.contains("HD-2027-004, for 14 Elm Street, on Tuesday, March 9, 2027, at 7:00 pm")
  expect letter.contains("February 17, 2027") and letter.contains("within 100 feet")
  expect letter.contains("Replace a porch (New deck and rails, in cedar)")
  expect letter.contains("owner of 12 Elm Street, 16 Elm Street, and 43 Mill Street.")

  tab.click("Download addresses")
  lines = tab.downloads()[0].text().lines().map(line => line.replace(`"`, ""))
  expect lines.size == 10 and lines[1] == "Beatrice Lund,11 Elm Street, Alder Mills"
}

test "a fresh letter says that it replaces the first, but only to those who had one" {
  tab = open_tab("/cases/5")
  tab.click("Mail 8 letters")
  tab.click("Record and book")
  expect history(tab) == ["Filed", "Mailed 4 letters", "Amended", "Mailed 8 letters"]
  tab.click("Mailed 8 letters")
  expect tab.texts(css(".letter")).count(it => it.contains("This replaces our earlier notice")) == 4
  tab.visit("/cases/5/letters/3")
  expect tab.is_visible("There's no such mailing")
}

test "each mailing is printed as it was sent, with its own body, hearing, work and distance" {
  tab = open_tab("/cases/5")
  tab.click("Mail 8 letters")
  expect tab.is_visible("Record 8 letters as mailed today?")
  tab.click("Record and book")
  chimney = "Remove a chimney (The cracked boiler stack)"
  shed = "Demolish a building (The coal shed behind the dye house)"
  expect tab.texts(css(".history small"))
    == [chimney, "For the Mar 9, 2027 hearing", "{chimney}; {shed}", "For the Apr 20, 2027 hearing"]

  about = "will hear application HD-2027-005, for 64 Mill Street, on Tuesday"
  tab.click("Print the letters")
  fresh = tab.texts(css(".letter"))[0]
  expect fresh.contains("The full committee {about}, April 20, 2027, at 7:00 pm, Town Hall.")
  expect fresh.contains("March 1, 2027") and fresh.contains("within 200 feet")
  expect tab.texts(css(".letter:first-of-type li")) == [chimney, shed]

  tab.back()
  tab.click("Mailed 4 letters")
  first = tab.texts(css(".letter"))[0]
  expect first.contains("The committee {about}, March 9, 2027, at 7:00 pm, Town Hall.")
  expect first.contains("February 18, 2027") and first.contains("within 100 feet")
  expect tab.texts(css(".letter:first-of-type li")) == [chimney]
}

test "a day's mailings and amendments are listed in the order that they happened" {
  tab = open_tab("/cases/6")
  tab.click("Mail 4 letters")
  tab.click("Record and book")
  tab.click("Amend")
  tab.click("Add Repaint")
  expect tab.has_text(
    css(".next-step"),
    "4 owners told of different work. The Mar 23 hearing stands.",
  )
  tab.click("Save amendment")
  tab.click("Mail 4 letters")
  tab.click("Record and book")
  expect history(tab) == ["Filed", "Mailed 4 letters", "Amended", "Mailed 4 letters"]
}

fn readdress_14_elm(tab: BrowserTab, address: Str) {
  go_to_parcel(tab, "14")
  tab.type("Address", address)
  tab.click("Save parcel")
}

test "a new spelling needs no letters, and goes only in those that are mailed later" {
  set_time_limit(120s)
  tab = open_tab("/hearings")
  tab.click("Edit Mar 9, 2027")
  tab.type("Time and place", "7:00 p.m., Town Hall")
  tab.click("Save hearing")
  readdress_14_elm(tab, "14 elm street.")
  tab.visit("/cases/4/amend")
  tab.type("Details of Repaint", "sage green, with cream trim.")
  tab.click("Save amendment")
  expect tab.texts(css("h1, .next-step h2")) == ["14 elm street.", "Awaiting hearing"]
  tab.click("Print the letters")
  sent = tab.texts(css(".letter"))[0]
  expect sent.contains("for 14 Elm Street, on Tuesday, March 9, 2027, at 7:00 pm, Town Hall.")
  expect sent.contains("Repaint (Sage green with cream trim)")

  readdress_14_elm(tab, "14 Elm St")
  tab.visit("/cases/4")
  expect tab.is_visible("Mail 9 letters by Mar 8 to make the Mar 23 hearing.")
  tab.click("Mail 9 letters")
  tab.click("Record and book")
  tab.click("Print the letters")
  expect tab.texts(css(".letter"))[0].contains("Repaint (sage green, with cream trim.)")
}

test "a printout has the letters, and none of the page round them" {
  tab = open_tab("/cases/4/letters/1")
  expect tab.is_visible("Print") and tab.is_visible("Setup")
  tab.set_printing(true)
  expect not tab.is_visible("Print") and not tab.is_visible("Setup")
  expect tab.is_visible("Beatrice Lund")
}
