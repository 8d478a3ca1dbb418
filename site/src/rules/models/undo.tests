// Undo and Redo, against a clerk who writes down how each hearing's day ended.
import ../cases { Continuance }
import ../notices { Mailing }
import ../register { Register, first_case, hearing_on, march, plan_on, with_dropped_paint }
import ../review { Work }
import ../timeline { Direction, Timeline }
import ./clerk { Act, perform }

const changes: List<Act> = [
  :approve,
  :withdraw,
  :reopen,
  :sell(:next_door, :cy),
  :sell(:next_door, :bo),
  :amend(:porch, :paint),
  :amend(:porch, none),
  :book(:march_15),
  :book(:march_31),
  :send_again(:bo),
  :continue_to(:march_16),
]

const overnight = Act.wait(0)

type UndoAct = Act where changes.has(it) or it is :wait(_) | :undo | :redo

// What a clerk writes down at midnight of a case that was heard that day, and of how it got there.
data Entered { work: List<Work>, mailings: List<Mailing>, continuances: List<Continuance> }

fn entered_at_midnight(register: Register, day: Int) -> Entered? {
  case = register.cases[first_case]
  if case.continuances.find_where(it => it.from == march(day)) is some(at) {
    link = case.continuances[at]
    (mailings, continuances) = (case.mailings[..link.mailings_before], case.continuances[..at])
    return Entered { work: link.heard.work, mailings, continuances }
  }

  if case.hearing != march(day) or plan_on(register, day).0 is not :to_decide | :closed {
    return none
  }

  Entered { work: case.current.work, mailings: case.mailings, continuances: case.continuances }
}

// A page that's left open, and the clerk's own book, which Undo and Redo can't touch.
data Sitting { register: Register, history: Timeline, day: Int, book: Map<Int, Entered> = Map() }

fn Sitting.new(day: Int) -> Sitting {
  var register = with_dropped_paint()
  for date in [16, 31] { register.add_hearing(hearing_on(date)) }

  Sitting { register, history: Timeline(march(day)), day }
}

fn Sitting.go(edit self, direction: Direction) {
  if @history.go(direction, @register, march(@day)) is some(next) { @register = next.register }
}

fn Sitting.step(edit self, act: Act) {
  match act {
    :undo => @go(:back)
    :redo => @go(:forward)
    :wait(_) => {
      if entered_at_midnight(@register, @day) is some(entry) { @book[@day] = entry }
      @day = min(max(@day + 1, 15), 17)
    }
    else => {
      before = copy @register
      perform(edit @register, act, march(@day)) catch _ { return }
      if @register != before { @history.record(before, @register, "", march(@day)) }
    }
  }

  @register.end_days(march(@day))
  case = @register.cases[first_case]
  if case.hearing is some(date) and date.day < @day {
    // The exceptions are letters that are taken back, and a continuance that's brought back.
    entry = @book.get(date.day)
    still_counts = entry is some(it)
      and it.mailings == case.mailings[..min(it.mailings.size, case.mailings.size)]
      and it.continuances == case.continuances

    expect case.heard_by(march(@day))?.work == if still_counts { entry?.work } else { none }
  }
}

// Passes a midnight, and goes to each end of the history.
fn Sitting.wait_and_sweep(edit self, steps: Int) {
  @step(overnight)
  for act in [Act.undo, Act.redo] {
    for _ in 0..steps { @step(act) }
  }
}

test "wherever Undo and Redo go, a case was heard just if a clerk who stayed up would say so" (
  is_early: Bool,
  acts: List<UndoAct>,
) {
  var sitting = Sitting(if is_early { 3 } else { 15 })
  for act in acts { sitting.step(act) }

  while sitting.day < 17 { sitting.wait_and_sweep(acts.size) }
}

test "a day stays as it ended after any three changes, however many were undone before midnight" {
  set_time_limit(120s)
  var first = Sitting(each(3, 15))
  first.step(each(changes))
  for second in changes {
    for third in changes {
      var sitting = copy first
      for act in [second, third] { sitting.step(act) }

      for _ in 0..=3 {
        var later = copy sitting
        if later.day < 15 { later.step(overnight) }
        later.wait_and_sweep(3)
        sitting.step(:undo)
      }
    }
  }
}
