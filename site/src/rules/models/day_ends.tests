// Whether a case was heard, against a clerk who looks at every midnight.
import time { Date }
import ../register { Register, first_case, march, plan_on, with_booked_porch }
import ../review { Level, Work }
import ./clerk { Act, Pick, perform }

type DayAct = Act
  where it.is_about_letters()
    or it is :set_period(_) | :set_distance(_) | :set_level(_) | :withdraw | :reopen

// What a clerk who looked at every midnight would write down, if the case was ready to be decided.
pub data Minute { date: Date, work: List<Work>, level: Level }

pub fn Minute.covers(self, work: [Work], level: Level) -> Bool {
  Int(level) <= Int(@level)
    and work.all(one => work.count(it => it == one) <= @work.count(it => it == one))
}

fn minute_of(register: Register, day: Int) -> Minute? {
  case = register.cases[first_case]
  if plan_on(register, day).0 != :to_decide { return none }
  Minute { date: march(day), work: case.current.work, level: register.level_of(case) }
}

test "a case can be decided after its hearing just if a clerk who stayed up would say so" (
  start: Pick,
  acts: List<DayAct>,
) {
  var register = with_booked_porch(), day = [1, 14, 15][start]
  var minute: Minute? = none, when_closed: Minute? = none
  for act in acts {
    was = copy register.cases[first_case]
    if act is :wait(which) {
      for _ in 0..min([1, 1, 10][which], 31 - day) {
        if was.hearing == march(day) {
          minute = if was.is_open() { minute_of(register, day) } else { when_closed }
        }

        day += 1
      }
    } else {
      if was.is_open() { when_closed = minute_of(register, day) }
      register.end_days(march(day))
      perform(edit register, act, march(day)) catch _ { continue }
    }

    case = register.cases[first_case]
    if case.hearing != was.hearing { minute = none }
    if case.is_open() and case.hearing is some(date) and date < march(day) {
      level = register.level_of(case)
      is_ready =
        level.needs_hearing() and minute is some(held) and held.covers(case.current.work, level)

      var shown = copy register
      shown.end_days(march(day))
      expect (plan_on(shown, day) == (:to_decide, Int(date.day), [])) == is_ready
    }
  }
}
