// Steps that several files of page tests take, and what they read back.
import json
import test_tabs { BrowserTab, css, open_blank_tab, open_tab, role, wait }
import time { Date, TimeOfDay }
import ./sample/sample

pub const no_session = "No session on the calendar can take this continuance."

// Los Angeles keeps this offset until March 14, 2027.
pub table Zone | id: Str               | hours_ahead: Int {
  utc          | "UTC"                 | 0
  tokyo        | "Asia/Tokyo"          | 9
  los_angeles  | "America/Los_Angeles" | -8
}

// Page tests begin at 09:00 UTC on March 1, 2027. `when` is a later time on the clerk's own clock,
// such as "2027-03-08 23:59", or just a date, which means noon.
pub fn wait_until(when: Str, zone: Zone = :utc) {
  (day, hour) = when.cut(' ')
  date = Date.parse(day) else panic("{when} has no date")
  time_of_day = TimeOfDay.parse(hour else "12:00") else panic("{when} has no time of day")
  delay = date.at(time_of_day) - 1h * zone.hours_ahead - Clock.now()
  expect delay > 0s
  wait(delay)
}

// Closes the tab, since an open one runs every timer of a long wait, and opens another later on.
pub fn reopen_at(tab: BrowserTab, when: Str, address: Str, zone: Zone = :utc) -> BrowserTab {
  tab.close()
  wait_until(when, zone)
  later = open_blank_tab()
  later.set_time_zone(zone.id)
  later.visit(address)
  later
}

// The sample's dates follow the calendar until it's saved, so this saves it as of March 1.
pub fn open_sample_at(when: Str, address: Str, zone: Zone = :utc) -> BrowserTab {
  march_1 = Date { year: 2027, month: 3, day: 1 }
  tab = open_tab("/setup")
  tab.store(:unsent, "register", json.encode(sample.alder_mills(march_1)))
  reopen_at(tab, when, address, zone)
}

pub fn go_to_parcel(tab: BrowserTab, house_number: Str) {
  tab.click("Parcels")
  tab.click(css(".house-number", text: house_number))
}

pub fn open_parcel(house_number: Str) -> BrowserTab {
  tab = open_tab("/parcels")
  go_to_parcel(tab, house_number)
  tab
}

pub fn add_owner(tab: BrowserTab, name: Str, address: Str) {
  tab.click("Add owner")
  tab.type("Name", name)
  tab.type("Address for letters", address)
  tab.click("Save owner")
}

pub fn sell(tab: BrowserTab, house_number: Str) {
  go_to_parcel(tab, house_number)
  tab.click("New owner")
  tab.type("Name", "Zed Newcomb")
  tab.type("Address for letters", "Box 7")
  tab.click("Save owner")
  tab.click("Save parcel")
}

pub fn set_period(tab: BrowserTab, days: Str) {
  tab.click("Rules")
  tab.type("Public hearing days", days)
  tab.click("Save notice rules")
}

pub fn continue_to(tab: BrowserTab, day: Str, reason: Str = "") {
  tab.click("Continue the hearing")
  expect not tab.is_visible(no_session)
  tab.click(role(:radio, day))
  tab.type("Reason (optional)", reason)
  tab.click("Record the continuance")
}

pub fn next_step(tab: BrowserTab) -> List<Text> { tab.texts(css(".next-step h2, .next-step p")) }

pub fn history(tab: BrowserTab) -> List<Text> { tab.texts(css(".history strong")) }

pub data NoticeRow { owner: Text, parcels: Text, distance: Text, letter: Text }

pub fn NoticeRow.line(self) -> Text { "{@owner} | {@parcels} | {@distance} | {@letter}" }

pub fn notice_list(tab: BrowserTab) -> List<NoticeRow> {
  tab.texts(css(".notice-list td")).chunks(4).map(cells => {
    [owner, parcels, distance, letter] = cells else panic("a row has four cells")
    NoticeRow { owner, parcels, distance, letter }
  })
}

// Starts from a case's page, and gives the verdict that the form showed before it was saved.
pub fn amend_details(tab: BrowserTab, kind: Str, details: Str) -> ignorable List<Text> {
  tab.click("Amend")
  tab.type("Details of {kind}", details)
  verdict = next_step(tab)
  tab.click("Save amendment")
  verdict
}

pub fn edit_hearing(tab: BrowserTab, day: Str, field: Str, text: Str) {
  tab.visit("/hearings")
  tab.click("Edit {day}, 2027")
  tab.type(field, text)
  tab.click("Save hearing")
}

pub fn restore_from(tab: BrowserTab, backup: [u8]) {
  tab.add_file("backup.json", "application/json", backup)
  tab.click("Restore a backup")
  tab.type("Restore a backup", "backup.json")
  tab.click("Replace")
}
