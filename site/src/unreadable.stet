// The text of a saved register that couldn't be read, which is kept while there's room for it.
import browser
import json
import storage
import widgets/dialog
import widgets/toasts
import ./desk
import ./rules/register { Register }

// The first change moves the text to this key.
const aside_key = "register.unread"

// The browser's room is also spent on the keys, and on what the area `:unsent` notes about them.
const overhead = 200

live set_aside = storage.slot(aside_key, "", from_text: as_is, area: :unsent)

pub live is_kept = desk.is_unreadable or @set_aside.found is not none

var is_asking = false
var may_delete = false

fn as_is(text: Str) -> Text? { text }

// The latest such text, exactly as it was stored.
fn kept_text() -> Text? {
  Storage.get(:unsent, if desk.is_unreadable { desk.register_key } else { aside_key })
}

pub fn download() {
  text = kept_text() else return
  Files.download(File([text], "unreadable-register.txt"))
}

// Clears the way for saving `next`, and gives false if it isn't to be saved after all.
pub fn make_room_for(next: Register) -> Bool {
  text = kept_text() else return true

  // The register takes the place of the last one saved, or of an older unreadable text.
  replaced = Storage.get(:unsent, if desk.is_unreadable { aside_key } else { desk.register_key })
  growth = json.encode(next).utf16_size() - (replaced?.utf16_size() else 0)
  fits_beside = has_room_for(growth)

  // If it can't be saved either way, the text may as well stay.
  if fits_beside or not has_room_for(growth - text.utf16_size()) {
    if desk.is_unreadable and (fits_beside or has_room_for(aside_key.size)) { put_aside(text) }
    return true
  }

  asked_about = stored_texts()
  if not await ask_to_delete() { return false }
  if stored_texts() != asked_about {
    toasts.show(
      "The register was changed in another tab, so nothing was deleted or saved.",
      kind: :error,
    )
    return false
  }

  put_aside(none)
  true
}

fn stored_texts() -> (Text?, Text?) {
  (Storage.get(:unsent, desk.register_key), Storage.get(:unsent, aside_key))
}

// A browser doesn't say how much room is left, so this tries it.
fn has_room_for(characters: Int) -> Bool {
  if characters <= 0 { return true }
  fits = Storage.set(:local, "room", " ".repeat(characters + overhead))
  _ = Storage.set(:local, "room", none)
  fits
}

// The slot would copy the text aside by itself, but that takes room for it twice.
fn put_aside(text: Str?) {
  if desk.is_unreadable { _ = Storage.set(:unsent, desk.register_key, none) }
  _ = Storage.set(:unsent, aside_key, text)
}

fn ask_to_delete() -> Bool {
  @is_asking = true
  @may_delete = false
  on_exit(() => { @is_asking = false })
  await until not @is_asking
  @may_delete
}

fn answer(may_delete: Bool) {
  @may_delete = may_delete
  @is_asking = false
}

pub view RoomQuestion() {
  if @is_asking {
    <dialog.AlertDialog aria-label="Delete the unreadable register?" on.close={answer(false)}>
      <form on.submit={answer(true)}>
        <h2>"Delete the unreadable register?"</h2>
        <p>
          "This browser has no room for both your register and the text that couldn't be read. "
          "Saving will delete that text for good, so download it first if you want to keep it."
        </p>
        <footer>
          <button type="button" on.click={download()}>"Download the text"</button>
          <button type="button" on.click={answer(false)}>"Cancel"</button>
          <button class="danger">"Delete the text and save"</button>
        </footer>
      </form>
    </dialog.AlertDialog>
  }
}
