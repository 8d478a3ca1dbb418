// Steps that several files of page tests take.
import test_tabs { BrowserTab, css }

pub fn sell(tab: BrowserTab, house_number: Str) {
  tab.click("Parcels")
  tab.click(css(".house-number", text: house_number))
  tab.click("New owner")
  tab.type("Name", "Zed Newcomb")
  tab.type("Address for letters", "Box 7")
  tab.click("Save owner")
  tab.click("Save parcel")
}

pub fn set_period(tab: BrowserTab, days: Str) {
  tab.click("Rules")
  tab.type("Public hearing days", days)
  tab.click("Save notice rules")
}
