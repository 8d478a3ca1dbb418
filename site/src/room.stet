// How much more the browser will store for this site.
import browser

// The browser's room is also spent on the keys, and on what the area `:unsent` notes about them.
const overhead = 200

// Where a register can be saved, given the unreadable text that it shares the room with.
pub type Fit = beside_the_text | in_its_place | nowhere

// Saving the register would take `growth` more characters, and deleting the text would free some.
pub fn fit(growth: Int, text_size: Int) -> Fit {
  if has_spare(growth) { return :beside_the_text }
  if has_spare(growth - text_size) { :in_its_place } else { :nowhere }
}

// A browser doesn't say how much room is left, so this tries it.
pub fn has_spare(characters: Int) -> Bool {
  if characters <= 0 { return true }
  fits = Storage.set(:local, "room", " ".repeat(characters + overhead))
  _ = Storage.set(:local, "room", none)
  fits
}
