// The changes that Undo and Redo go through.
import time { Date }
import extra/undo
import ./register { Register }

// The register at one point in its history, and what was said of the change that led there.
data Snapshot { register: Register, done: Text }

// Where Undo or Redo leads, and what was said of the change that it moves.
pub data Arrival { register: Register, moved: Text }

pub type Direction = back | forward

pub type Timeline { history: undo.History<Snapshot>, last_done: Text = "" }

pub fn Timeline.new() -> Timeline {
  Timeline { history: undo.History<Snapshot>.new(max_steps: 50) }
}

pub fn Timeline.can_undo(self) -> Bool { @history.can_undo() }

pub fn Timeline.can_redo(self) -> Bool { @history.can_redo() }

// Adds a step for a change that has been made.
pub fn Timeline.record(edit self, before: Register, done: Str) {
  @history.record(Snapshot { register: before, done: @last_done })
  @last_done = done
}

// Takes one step from `present`, if there is one that way.
pub fn Timeline.go(edit self, direction: Direction, present: Register, today: Date) -> Arrival? {
  // An open form may still hold the id of what's undone, so no later record may be given it.
  claim if result is some(next) { next.register.last_id >= present.last_id }

  var snapshot = Snapshot { register: present, done: @last_done }
  has_step = match direction {
    :back => @history.undo(edit snapshot)
    :forward => @history.redo(edit snapshot)
  }

  if not has_step { return none }
  moved = if direction == :back { copy @last_done } else { copy snapshot.done }
  @last_done = snapshot.done
  snapshot.register.end_days_as(present, today)
  snapshot.register.skip_ids_of(present)
  Arrival { register: snapshot.register, moved }
}
