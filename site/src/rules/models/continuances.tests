// Continuances, against a clerk who keeps a note of each one.
import time { Date }
import ../register {
  Register, first_case, hearing_on, kind, march, plan_on, porch, seats_on, set_notice,
  with_booked_porch,
}
import ./clerk { Session, Turn, sessions, take_turn }
import ./day_ends { Minute }

// A clerk's note of a continued hearing. `held` are its earlier sessions, `heard` is the minute of
// the last of those, and `minute` is that of the new session.
data Note { held: List<Date>, to: Date, is_at_library: Bool, heard: Minute, minute: Minute? = none }

// This goes by the committee's words, and shares no code with the rules for continuances.
fn Note.stands(self, register: Register, today: Date) -> Bool {
  case = register.cases[first_case]
  (work, level) = (case.current.work, register.level_of(case))
  is_announced = if today <= @to {
    @is_at_library == (register.hearings[@to].venue == "Library")
  } else {
    @minute is some(minute) and minute.covers(work, level)
  }

  is_announced
    and level.needs_hearing()
    and @heard.covers(work, level)
    and (level != :full or (@held + [@to]).all(date => register.hearings[date].is_full_committee))
}

// What the clerk would minute of the case today, if it's ready to be decided.
fn minute_by(note: Note?, register: Register, day: Int) -> Minute? {
  case = register.cases[first_case]
  is_ready = match note {
    some(it) => case.is_open() and it.to <= march(day) and it.stands(register, march(day))
    none => plan_on(register, day).0 == :to_decide
  }

  if not is_ready { return none }
  Minute { date: try case.hearing, work: case.current.work, level: register.level_of(case) }
}

// Tries a continuance, which has to be accepted just if the clerk would accept it.
fn try_continuing(edit register: Register, edit note: Note?, to: Date, day: Int) {
  ready = minute_by(note, register, day)
  held: List<Date> = (note?.held else []) + (if ready is some(it) { [it.date] } else { [] })
  is_allowed = ready is some(now)
    and register.hearings.get(to) is some(session)
    and to.day > now.date.day
    and day <= to.day <= held[0].day + register.longest_continuance
    and (session.is_full_committee or now.level != :full)

  recorded = register.cases[first_case].day_end
  register.continue_hearing(first_case, to, "", march(day)) catch _ {
    expect not is_allowed
    return
  }

  expect is_allowed
  var heard = ready else panic("it was allowed")
  if heard.date < march(day) and recorded is some(:heard(then)) {
    heard = note?.minute else Minute { ..heard, work: then.work, level: then.level }
  }

  note = Note { held, to, is_at_library: register.hearings[to].venue == "Library", heard }
}

test "a continuance stands, lapses and ends just when a clerk who stayed up would say so" (
  start: Session,
  is_full: Bool,
  turns: List<Turn>,
) {
  var register = with_booked_porch(), day = 15
  for date in [17, 31] { register.add_hearing(hearing_on(date)) }

  if is_full {
    set_notice(edit register, 100, 10)
    _ = register.save_kind(porch.kind, kind(:full, :full))
    register.book(first_case, march(15), march(1))
  }

  var note: Note? = none, continued_from = List<Date>(), needs_all_letters = false
  for turn in [Turn.carry_to(start)] + turns {
    was = copy register.cases[first_case]
    ready = minute_by(note, register, day)
    match turn {
      :next_day | :move(:sleep(_)) | :move(:step(:wait(_))) => {
        for _ in 0..min(if turn == :move(:sleep(2)) { 8 } else { 1 }, 31 - day) {
          minute = minute_by(note, register, day)
          if edit note is some(it) and it.to == march(day) and was.is_open() { it.minute = minute }
          day += 1
        }
      }
      :carry_to(which) => try_continuing(edit register, edit note, march(sessions[which]), day)
      :carry_over => {
        next = sessions.first_where(it => it >= day and was.hearing != march(it)) else 31
        try_continuing(edit register, edit note, march(next), day)
      }
      else => take_turn(edit register, turn, march(day)) catch _ { continue }
    }

    register.end_days(march(day))
    case = register.cases[first_case]
    if note is some(it) and it.to != was.hearing and it.to == case.hearing {
      continued_from.push(it.held[it.held.size - 1])
      needs_all_letters = true
    }

    // The first letters after a continuance go to everyone in range, with the full period.
    is_mailed = case.mailings.size > was.mailings.size
    if is_mailed and needs_all_letters {
      request = register.request(case) else panic("it's just been booked")
      mailing = case.mailings[was.mailings.size]
      expect mailing.letters.map(it => it.owner) == request.owners
      expect day + request.rule.days < mailing.notice.hearing.day
      needs_all_letters = false
    }

    if edit note is some(it) and was.is_open() and not case.is_open() and it.to == march(day) {
      it.minute = ready
    }

    if note is some(it) {
      is_closed_unheard = not case.is_open() and it.minute is none
      is_for_staff = case.current != was.current and not register.level_of(case).needs_hearing()
      if is_mailed or is_closed_unheard or is_for_staff or not register.hearings.has(it.to) {
        note = none
      }
    }

    stage = plan_on(register, day).0
    if case.is_open() and note is some(it) and it.stands(register, march(day)) {
      expect plan_on(register, day)
        == (if march(day) < it.to { :waiting } else { :to_decide }, Int(it.to.day), [])
    } else if needs_all_letters {
      expect stage is :fresh_notices | :to_sign | :closed
    }

    expect case.continuances.map(it => it.from) == continued_from
    expect continued_from.all(date => register.hearings.has(date) and seats_on(register, date) == 1)
  }
}
