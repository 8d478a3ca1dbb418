// The text of a saved register that couldn't be read, which is kept while there's room for it. It's
// in the register's own slot until the first change, which sets it aside.
import browser
import storage
import widgets/toasts
import ./room
import ./room_question

// Where the register is saved, and whether what's there now is such a text.
pub data Slot { key: Text, is_unreadable: Bool }

const aside_key = "register.unread"

live aside = storage.slot(aside_key, "", from_text: as_is, area: :unsent)

pub live is_set_aside = @aside.found is not none

fn as_is(text: Str) -> Text? { text }

// The latest such text, exactly as it was stored.
fn kept_text(slot: Slot) -> Text? {
  Storage.get(:unsent, if slot.is_unreadable { slot.key } else { aside_key })
}

// What a save does away with: an older unreadable text, or else the register that was last saved.
fn replaced_text(slot: Slot) -> Text? {
  Storage.get(:unsent, if slot.is_unreadable { aside_key } else { slot.key })
}

pub fn download(slot: Slot) {
  text = kept_text(slot) else return
  Files.download(File([text], "unreadable-register.txt"))
}

// Clears the way for saving `next` in the slot, and gives false if it isn't to be saved after all.
pub fn make_room_for(next: Str, slot: Slot) -> Bool {
  text = kept_text(slot) else return true
  growth = next.utf16_size() - (replaced_text(slot)?.utf16_size() else 0)
  match room.fit(growth, text.utf16_size()) {
    :beside_the_text => set_aside(slot, text)
    :in_its_place => return await delete_if_allowed(slot)

    // The save will fail whatever is done, so the text stays, and moves only if that can't lose it.
    :nowhere => if room.has_spare(aside_key.size) { set_aside(slot, text) }
  }

  true
}

// The slot would copy the text aside by itself, but that takes room for it twice.
fn set_aside(slot: Slot, text: Str) {
  if not slot.is_unreadable { return }
  _ = Storage.set(:unsent, slot.key, none)
  _ = Storage.set(:unsent, aside_key, text)
}

fn delete_if_allowed(slot: Slot) -> Bool {
  asked_about = (kept_text(slot), replaced_text(slot))
  if not await room_question.ask_to_delete() { return false }
  if (kept_text(slot), replaced_text(slot)) != asked_about {
    toasts.show(
      "The register was changed in another tab, so nothing was deleted or saved.",
      kind: :error,
    )
    return false
  }

  if slot.is_unreadable { _ = Storage.set(:unsent, slot.key, none) }
  _ = Storage.set(:unsent, aside_key, none)
  true
}
