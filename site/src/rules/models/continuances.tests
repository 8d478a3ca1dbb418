// Continuances, against a clerk who keeps a note of each one.
import time { Date }
import ../register {
  Register, first_case, hearing_on, kind, march, plan_on, porch, seats_on, set_notice,
  with_booked_porch,
}
import ./clerk { Act, Session, perform }
import ./day_ends { Minute }

const sessions = [15, 17, 25, 31]

type OnCalendar = Session where sessions.has(it.day)

fn is_about_sessions(act: Act) -> Bool {
  match act {
    :wait(_) | :continue_to_next | :set_limit(_) => true
    :continue_to(session) | :set_venue(session, _) | :set_body(session, _) =>
      sessions.has(session.day)
    else => false
  }
}

// Most other acts end a continuance, so long chains are drawn from these.
type SessionAct = Act where is_about_sessions(it)

type AnyAct = Act where it is not :undo | :redo

// A clerk's note of a continued hearing. `held` are its earlier sessions, `heard` is the minute of
// the last of those, and `minute` is that of the new session.
data Note { held: List<Date>, to: Date, is_at_library: Bool, heard: Minute, minute: Minute? = none }

// This goes by the committee's words, and shares no code with the rules for continuances.
fn Note.stands(self, register: Register, today: Date) -> Bool {
  case = register.cases[first_case]
  (work, level) = (case.current.work, register.level_of(case))
  is_announced = if today <= @to {
    @is_at_library == (register.hearings[@to].venue == "Library")
  } else {
    @minute is some(minute) and minute.covers(work, level)
  }

  is_announced
    and level.needs_hearing()
    and @heard.covers(work, level)
    and (level != :full or (@held + [@to]).all(date => register.hearings[date].is_full_committee))
}

// What the clerk would minute of the case today, if it's ready to be decided.
fn minute_by(note: Note?, register: Register, day: Int) -> Minute? {
  case = register.cases[first_case]
  is_ready = match note {
    some(it) => case.is_open() and it.to <= march(day) and it.stands(register, march(day))
    none => plan_on(register, day).0 == :to_decide
  }

  if not is_ready { return none }
  Minute { date: try case.hearing, work: case.current.work, level: register.level_of(case) }
}

// Tries a continuance, which has to be accepted just if the clerk would accept it.
fn try_continuing(edit register: Register, edit note: Note?, to: Date, day: Int) {
  ready = minute_by(note, register, day)
  held: List<Date> = (note?.held else []) + (if ready is some(it) { [it.date] } else { [] })
  is_allowed = ready is some(now)
    and register.hearings.get(to) is some(session)
    and to.day > now.date.day
    and day <= to.day <= held[0].day + register.longest_continuance
    and (session.is_full_committee or now.level != :full)

  recorded = register.cases[first_case].day_end
  register.continue_hearing(first_case, to, "", march(day)) catch _ {
    expect not is_allowed
    return
  }

  expect is_allowed
  var heard = ready else panic("it was allowed")
  if heard.date < march(day) and recorded is some(:heard(then)) {
    heard = note?.minute else Minute { ..heard, work: then.work, level: then.level }
  }

  note = Note { held, to, is_at_library: register.hearings[to].venue == "Library", heard }
}

test "a continuance stands, lapses and ends just when a clerk who stayed up would say so" (
  start: OnCalendar,
  is_full: Bool,
  acts: List<AnyAct>,
) {
  follow_by_note(start, is_full, acts.map(it => it))
}

test "a long chain of continuances goes just as a clerk who stayed up would say" (
  start: OnCalendar,
  is_full: Bool,
  rounds: List<([SessionAct; 4], AnyAct?)>,
) {
  var acts = List<Act>()
  for (usual, other) in rounds {
    for act in usual { acts.push(act) }

    if other is some(act) { acts.push(act) }
  }

  follow_by_note(start, is_full, acts)
}

// The case is continued from March 15 to `start`, if it can be, and is checked after each act.
fn follow_by_note(start: Session, is_full: Bool, acts: [Act]) {
  var register = with_booked_porch(), day = 15
  for date in [17, 31] { register.add_hearing(hearing_on(date)) }

  if is_full {
    set_notice(edit register, 100, 10)
    _ = register.save_kind(porch.kind, kind(:full, :full))
    register.book(first_case, march(15), march(1))
  }

  var note: Note? = none, continued_from = List<Date>(), needs_all_letters = false
  for act in [Act.continue_to(start)] + acts {
    was = copy register.cases[first_case]
    ready = minute_by(note, register, day)
    match act {
      :wait(which) => {
        for _ in 0..min([1, 1, 8][which], 31 - day) {
          minute = minute_by(note, register, day)
          if edit note is some(it) and it.to == march(day) and was.is_open() { it.minute = minute }
          day += 1
        }
      }
      :continue_to(session) => try_continuing(edit register, edit note, march(session.day), day)
      :continue_to_next => {
        next = sessions.first_where(it => it >= day and was.hearing != march(it)) else 31
        try_continuing(edit register, edit note, march(next), day)
      }
      else => perform(edit register, act, march(day)) catch _ { continue }
    }

    register.end_days(march(day))
    case = register.cases[first_case]
    if note is some(it) and it.to != was.hearing and it.to == case.hearing {
      continued_from.push(it.held[it.held.size - 1])
      needs_all_letters = true
    }

    // The first letters after a continuance go to everyone in range, with the full period.
    is_mailed = case.mailings.size > was.mailings.size
    if is_mailed and needs_all_letters {
      request = register.request(case) else panic("it's just been booked")
      mailing = case.mailings[was.mailings.size]
      expect mailing.letters.map(it => it.owner) == request.owners
      expect day + request.rule.days < mailing.notice.hearing.day
      needs_all_letters = false
    }

    if edit note is some(it) and was.is_open() and not case.is_open() and it.to == march(day) {
      it.minute = ready
    }

    if note is some(it) {
      is_closed_unheard = not case.is_open() and it.minute is none
      is_for_staff = case.current != was.current and not register.level_of(case).needs_hearing()
      if is_mailed or is_closed_unheard or is_for_staff or not register.hearings.has(it.to) {
        note = none
      }
    }

    stage = plan_on(register, day).0
    if case.is_open() and note is some(it) and it.stands(register, march(day)) {
      expect plan_on(register, day)
        == (if march(day) < it.to { :waiting } else { :to_decide }, Int(it.to.day), [])
    } else if needs_all_letters {
      expect stage is :fresh_notices | :to_sign | :closed
    }

    expect case.continuances.map(it => it.from) == continued_from
    expect continued_from.all(date => register.hearings.has(date) and seats_on(register, date) == 1)
  }
}
