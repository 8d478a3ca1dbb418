// Steps that several files of page tests take, and what they read back.
import test_tabs { BrowserTab, css, open_tab, role, wait }

pub const no_session = "No session on the calendar can take this continuance."

pub fn go_to_parcel(tab: BrowserTab, house_number: Str) {
  tab.click("Parcels")
  tab.click(css(".house-number", text: house_number))
}

pub fn open_parcel(house_number: Str) -> BrowserTab {
  tab = open_tab("/parcels")
  go_to_parcel(tab, house_number)
  tab
}

pub fn sell(tab: BrowserTab, house_number: Str) {
  go_to_parcel(tab, house_number)
  tab.click("New owner")
  tab.type("Name", "Zed Newcomb")
  tab.type("Address for letters", "Box 7")
  tab.click("Save owner")
  tab.click("Save parcel")
}

pub fn set_period(tab: BrowserTab, days: Str) {
  tab.click("Rules")
  tab.type("Public hearing days", days)
  tab.click("Save notice rules")
}

pub fn continue_to(tab: BrowserTab, day: Str, reason: Str = "") {
  tab.click("Continue the hearing")
  expect not tab.is_visible(no_session)
  tab.click(role(:radio, day))
  tab.type("Reason (optional)", reason)
  tab.click("Record the continuance")
}

pub fn next_step(tab: BrowserTab) -> List<Text> { tab.texts(css(".next-step h2, .next-step p")) }

pub fn history(tab: BrowserTab) -> List<Text> { tab.texts(css(".history strong")) }

pub data NoticeRow { owner: Text, parcels: Text, distance: Text, letter: Text }

pub fn NoticeRow.line(self) -> Text { "{@owner} | {@parcels} | {@distance} | {@letter}" }

pub fn notice_list(tab: BrowserTab) -> List<NoticeRow> {
  tab.texts(css(".notice-list td")).chunks(4).map(cells => {
    [owner, parcels, distance, letter] = cells else panic("a row has four cells")
    NoticeRow { owner, parcels, distance, letter }
  })
}

// Starts from a case's page, and gives the verdict that the form showed before it was saved.
pub fn amend_details(tab: BrowserTab, kind: Str, details: Str) -> ignorable List<Text> {
  tab.click("Amend")
  tab.type("Details of {kind}", details)
  verdict = next_step(tab)
  tab.click("Save amendment")
  verdict
}

pub fn days_later(tab: BrowserTab, days: Int, address: Str) -> BrowserTab {
  tab.close()
  wait(24h * days)
  open_tab(address)
}

pub fn edit_hearing(tab: BrowserTab, day: Str, field: Str, text: Str) {
  tab.visit("/hearings")
  tab.click("Edit {day}, 2027")
  tab.type(field, text)
  tab.click("Save hearing")
}

pub fn restore_from(tab: BrowserTab, backup: [u8]) {
  tab.add_file("backup.json", "application/json", backup)
  tab.click("Restore a backup")
  tab.type("Restore a backup", "backup.json")
  tab.click("Replace")
}
