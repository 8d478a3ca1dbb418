// The changes that Undo and Redo go through.
import time { Date }
import extra/undo
import ./register { Register, UndoMemory }

// The register at one point in its history, what was said of the change that led there, and the day
// on which it was put aside.
data Snapshot { register: Register, done: Text, taken: Date }

// Where Undo or Redo leads, and what was said of the change that it moves.
pub data Arrival { register: Register, moved: Text }

pub type Direction = back | forward

// The present register has stood unchanged from `since` on.
pub type Timeline {
  history: undo.History<Snapshot>,
  last_done: Text = "",
  since: Date,
  memory: UndoMemory = Map(),
}
  // Once a day has been passed, no number of changes, Undos or Redos alters what's remembered of
  // it.
  claim every method {
    every day, remembered in old @memory {
      if day.date < old @since and day.date < @since { @memory.get(day) == some(remembered) }
    }
  }

pub fn Timeline.new(today: Date) -> Timeline {
  Timeline { history: undo.History<Snapshot>.new(max_steps: 50), since: today }
}

pub fn Timeline.can_undo(self) -> Bool { @history.can_undo() }

pub fn Timeline.can_redo(self) -> Bool { @history.can_redo() }

fn Timeline.note_change(edit self, before: Register, after: Register, today: Date) {
  before.remember_for_undo(edit @memory, after, min(@since, today), today)
  @since = today
}

// Adds a step for a change that has been made.
pub fn Timeline.record(edit self, before: Register, after: Register, done: Str, today: Date) {
  @note_change(before, after, today)
  @history.record(Snapshot { register: before, done: @last_done, taken: today })
  @last_done = done
}

// Takes one step from `present`, if there is one that way.
pub fn Timeline.go(edit self, direction: Direction, present: Register, today: Date) -> Arrival? {
  // An open form may still hold the id of what's undone, so no later record may be given it.
  claim if result is some(next) { next.register.last_id >= present.last_id }

  var snapshot = Snapshot { register: present, done: @last_done, taken: today }
  has_step = match direction {
    :back => @history.undo(edit snapshot)
    :forward => @history.redo(edit snapshot)
  }

  if not has_step { return none }
  moved = if direction == :back { copy @last_done } else { copy snapshot.done }
  @last_done = snapshot.done
  @note_change(present, snapshot.register, today)
  snapshot.register.recall_after_undo(@memory, snapshot.taken, today)
  snapshot.register.skip_ids_of(present)
  Arrival { register: snapshot.register, moved }
}
