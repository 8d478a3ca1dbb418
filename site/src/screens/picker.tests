import test_tabs { BrowserTab, css, role }
import ../helpers { open_parcel }

with test_tabs

type Gesture =
  | click_in
  | enter
  | escape
  | leave
  | browse_and_escape
  | browse_and_leave
  | pick_by_typing
  | pick_by_mouse
  | pick_by_arrows

// Makes the gesture in Owner, and gives the owner that the clerk picked by it, if any.
fn make(tab: BrowserTab, gesture: Gesture) -> Text? {
  match gesture {
    :click_in => tab.click("Owner")
    :enter => tab.press_in("Owner", "enter")
    :escape => tab.press_in("Owner", "escape")
    :leave => tab.focus("Address")
    :browse_and_escape | :browse_and_leave => {
      for _ in 0..3 { tab.press_in("Owner", "down") }

      _ = make(tab, if gesture == :browse_and_escape { :escape } else { :leave })
    }
    :pick_by_typing => {
      tab.type("Owner", "lund")
      tab.press("enter")
      return "Beatrice Lund, 11 Elm Street, Alder Mills"
    }
    :pick_by_mouse => {
      owner = "Celia Marchetti, 34 Elm Street, Alder Mills"
      for target in ["Owner", role(:option, owner)] { tab.click(target) }

      return owner
    }
    :pick_by_arrows => {
      for _ in 0..3 { tab.press_in("Owner", "down") }

      active = tab.attribute("Owner", "aria-activedescendant") else panic("the list is open")
      owner = tab.texts(css("[id='{active}']"))[0]
      tab.press("enter")
      return owner
    }
  }

  none
}

test "whatever the clerk does in a picker, it holds what they last picked" {
  set_time_limit(120s)
  first = each(Gesture.all)
  tab = open_parcel("36")
  var picked = "Jonah Weiss, 36 Elm Street, Alder Mills"
  for second in Gesture.all {
    for gesture in [first, second, :click_in, :enter] {
      if make(tab, gesture) is some(owner) { picked = owner }
      expect tab.value("Owner") == picked
    }
  }
}
