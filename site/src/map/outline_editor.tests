import test_tabs { BrowserTab, css, open_tab, wait }
import ../helpers { open_parcel }

with test_tabs

fn point_at_feet(tab: BrowserTab, east: F64, south: F64) {
  tab.point_at(css("#sketch"), east, south)
}

fn sketched(tab: BrowserTab) -> Text? { tab.attribute(css(".sketched"), "points") }

test "a new parcel is drawn by its corners, and its owner joins the notice list" {
  set_time_limit(120s)
  tab = open_tab("/parcels")
  tab.click("Add parcel")

  // The last corner is clicked twice.
  for (east, south) in [(132.0, 167.0), (218.0, 163.0), (222.0, 213.0), (221.0, 214.0)] {
    point_at_feet(tab, east, south)
    tab.pointer_down()
    tab.pointer_up()
  }

  expect sketched(tab) == "130,165 220,165 220,215"
  expect tab.is_visible("2,250 sq ft")
  tab.type("Address", "1 Elm Island")
  expect tab.is_disabled("Save parcel")
  tab.click("New owner")
  tab.type("Name", "Garden Club")
  tab.type("Address for letters", "Box 4")
  tab.click("Save owner")
  tab.click("Save parcel")
  tab.visit("/cases/4")
  expect tab.is_visible("10 owners") and tab.is_visible("Garden Club")
}

test "a corner follows a drag, and stays where it's let go" {
  tab = open_parcel("14")
  point_at_feet(tab, 220.0, 345.0)
  tab.pointer_down()
  point_at_feet(tab, 308.0, 347.0)
  tab.pointer_up()
  point_at_feet(tab, 600.0, 600.0)
  expect sketched(tab) == "130,215 220,215 310,345 130,345"
  expect tab.is_visible("17,550 sq ft")
}

test "an outline that crosses itself can't be saved" {
  tab = open_parcel("14")
  tab.type("Corner 1 east", "400")
  expect tab.is_visible("Its edges can't cross or overlap.") and tab.is_disabled("Save parcel")
  tab.click("Remove corner 1")
  expect tab.is_visible("5,850 sq ft") and tab.is_enabled("Save parcel")
  tab.click("Add a corner")
  expect sketched(tab) == "220,215 220,345 130,345 175,280"
}

test "a parcel isn't saved with its old corner when the new one has a fraction" {
  tab = open_parcel("14")
  tab.type("Corner 2 east", "260.5")
  tab.click("Save parcel")
  expect not tab.is_visible("Parcel saved.") and tab.value("Corner 2 east") == "260.5"
}

test "a parcel is saved only with the corners that its fields show" {
  set_time_limit(120s)
  field = each("Corner 2 east", "Corner 3 south")
  tab = open_parcel("14")
  address = tab.address()
  for typed in ["", "300 ft", "-5", "10001", "300.5"] {
    tab.type(field, typed)
    tab.click("Save parcel")
    expect tab.address() == address and tab.is_disabled("Undo")
  }

  // Enter doesn't save an outline that may be only half typed.
  tab.type(field, "300")
  tab.press("enter")
  tab.click("Save parcel")
  tab.visit(address)
  expect tab.value(field) == "300"
}

test "dragging a zoomed map doesn't add a corner, and a click there still lands on the ground" {
  tab = open_tab("/parcels/new")
  tab.click("Zoom in")
  wait(1s)
  point_at_feet(tab, 600.0, 300.0)
  tab.pointer_down()
  point_at_feet(tab, 700.0, 340.0)
  tab.pointer_up()
  wait(2s)
  point_at_feet(tab, 452.0, 217.0)
  tab.pointer_down()
  tab.pointer_up()
  expect sketched(tab) == "450,215"
}
