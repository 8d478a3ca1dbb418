// Elm Street, the small register that the rules' tests start from. Each part's examples are beside
// it in register/.
import ./notices { NoticeRule }
import ./review { Feature, Listing }
import ./timeline { Direction, Timeline }

pub const ann = OwnerId(1)
pub const bo = OwnerId(2)
pub const cy = OwnerId(3)
pub const site = ParcelId(4)
pub const paint = Work { kind: KindId(8), name: "Paint", details: "" }
pub const porch = Work { kind: KindId(9), name: "Porch", details: "" }
pub const demolition = Work { kind: KindId(10), name: "Demolish", details: "" }

pub fn march(day: Int) -> Date { Date { year: 2027, month: 3, day } }

pub fn lot(owner: OwnerId, left: Int) -> Parcel {
  features: List<Feature> = [Feature { element: :porch, description: "" }]
  outline = outlines.rectangle(left, 0, left + 50, 100)
  listing = Listing { significance: :contributing, features }
  Parcel { address: "{left} Elm", description: "", owner, listing, outline }
}

pub fn kind(usual: Level, protected: Level) -> WorkKind {
  WorkKind {
    name: "",
    touches: [:porch],
    non_contributing: usual,
    contributing: usual,
    landmark: usual,
    protected,
  }
}

pub fn hearing_on(day: Int, seats: Int = 1) -> Hearing {
  Hearing { date: march(day), venue: "Hall", seats, is_full_committee: true }
}

// Ann owns the site, and Bo the next two lots. Cy's is 150 feet off, so only a full review reaches
// it.
pub fn elm_street() -> Register {
  rules = NoticeRules {
    hearing: NoticeRule { feet: 100, days: 10 },
    full: NoticeRule { feet: 200, days: 15 },
  }

  var register = Register(District { name: "Elm" }, rules)
  for name in ["Ann", "Bo", "Cy"] {
    _ = register.save_owner(none, Owner { name, address: "Box 1" })
  }

  for parcel in [lot(ann, 0), lot(bo, 50), lot(bo, 100), lot(cy, 200)] {
    _ = register.save_parcel(none, parcel)
  }

  for row in [kind(:staff, :staff), kind(:staff, :hearing), kind(:full, :full)] {
    _ = register.save_kind(none, row)
  }

  for day in [5, 15, 25] { register.add_hearing(hearing_on(day)) }

  register
}

pub const first_case = CaseId(1)

// A porch was filed on March 1, and its notices were mailed that day for the 15th.
pub fn with_booked_porch() -> Register {
  var register = elm_street()
  register.book(register.file(site, "Ann", [porch], march(1)), march(15), march(1))
  register
}

pub fn plan_on(
  register: Register,
  day: Int,
  id: CaseId = first_case,
) -> (Stage, Int?, List<OwnerId>) {
  plan = register.plan(register.cases[id], march(day))
  (plan.stage, plan.hearing.map(hearing => Int(hearing.date.day)), plan.owed)
}

// The letters for March 15 announced a porch and some paint, and the paint was dropped on the 2nd.
pub fn with_dropped_paint() -> Register {
  var register = elm_street()
  register.book(register.file(site, "Ann", [porch, paint], march(1)), march(15), march(1))
  register.amend(first_case, [porch], march(2))
  register
}

// The porch's hearing was on March 15, and the register is next changed on the 16th.
pub fn with_heard_porch() -> Register {
  var register = with_booked_porch()
  register.add_hearing(hearing_on(31))
  register.end_days(march(16))
  register
}

pub fn sell_next_door(edit register: Register) {
  _ = register.save_parcel(ParcelId(5), lot(cy, 50))
}

pub fn set_notice(edit register: Register, feet: Int, days: Int) {
  rule = NoticeRule { feet, days }
  register.notice_rules = NoticeRules { hearing: rule, full: rule }
}

type Pick = Int where 0 <= it <= 2

type Step =
  | wait(Pick)
  | amend(Pick, Pick)
  | sell(Pick, Pick)
  | book(Pick)
  | book_best
  | call_off(Pick)
  | send_again(Pick)

fn take_step(edit register: Register, step: Step, today: Date) {
  (all_work, days) = ([paint, porch, demolition], [5, 15, 25])
  match step {
    :wait(_) => {}
    :amend(a, b) => register.amend(first_case, [all_work[a], all_work[b]], today)
    :sell(which, buyer) => {
      _ = register.save_parcel(
        ParcelId(5 + which),
        lot([ann, bo, cy][buyer], [50, 100, 200][which]),
      )
    }
    :book(which) => register.book(first_case, march(days[which]), today)
    :book_best =>
      register.book(first_case, march(plan_on(register, today.day).1 else return), today)
    :call_off(which) => register.cancel_hearing(march(days[which]))
    :send_again(which) => register.send_again(first_case, [ann, bo, cy][which], today)
  }
}

// This goes by the letters alone, and shares no code with the rules.
fn could_a_neighbor_complain(register: Register, case: Case) -> Bool {
  (feet, days) = if case.current.work.has(demolition) { (200, 15) } else { (100, 10) }
  in_range = register.parcels.values().filter(parcel => parcel.outline[0].x - 50 <= feet)
  fair = case.mailings.filter(
    it => case.hearing == it.notice.hearing
      and it.sent.day + days < it.notice.hearing.day
      and case.current.work.all(work => it.notice.work.has(work))
  )
  told = fair.flat_map(it => it.letters.map(letter => letter.owner))
  in_range.any(parcel => not told.has(parcel.owner))
}

test "whatever the clerk does, a case that's shown as in order has fair notice" (
  steps: List<Step>,
) {
  var register = with_booked_porch(), day = 1
  for step in steps {
    if step is :wait(days) { day = min(day + 2 * days + 1, 31) }
    before = copy register
    take_step(edit register, step, march(day)) catch _ { expect register == before }
    if plan_on(register, day).0 is :waiting | :to_decide {
      expect not could_a_neighbor_complain(register, register.cases[first_case])
    }
  }
}

// This goes by the ticket's words, and shares no code with sending a letter again.
fn could_send_again(register: Register, owner: OwnerId, day: Int) -> Bool {
  case = register.cases[first_case]
  (feet, days) = if case.current.work.has(demolition) { (200, 15) } else { (100, 10) }
  plan_on(register, day).0 == :waiting
    and register.parcels.values().any(it => it.owner == owner and it.outline[0].x - 50 <= feet)
    and case.hearing is some(date)
    and day + days < date.day
}

test "whatever came before, sending again writes one letter or none, and the case stands" (
  steps: List<Step>,
) {
  var register = with_booked_porch(), day = 1
  for step in steps {
    if step is :wait(days) { day = min(day + days + 1, 31) }
    take_step(edit register, step, march(day)) catch _ { continue }
    for owner in [ann, bo, cy] {
      var after = copy register
      after.send_again(first_case, owner, march(day)) catch _ {
        expect after == register and not could_send_again(register, owner, day)
        continue
      }

      (was, now) = (register.cases[first_case].mailings, after.cases[first_case].mailings)
      expect could_send_again(register, owner, day) and now[..was.size] == was
      expect now[was.size..].flat_map(it => it.letters.map(letter => letter.owner)) == [owner]
      expect plan_on(after, day) == plan_on(register, day)
    }
  }
}

type Move =
  | sleep(Pick)
  | step(Step)
  | set_period(Pick)
  | set_distance(Pick)
  | set_level(Pick)
  | withdraw
  | reopen

fn make_move(edit register: Register, move: Move, today: Date) {
  rule = register.notice_rules.hearing
  match move {
    :sleep(_) => {}
    :step(step) => take_step(edit register, step, today)
    :set_period(which) => set_notice(edit register, rule.feet, [2, 10, 14][which])
    :set_distance(which) => set_notice(edit register, [0, 100, 200][which], rule.days)
    :set_level(which) => {
      level = [Level.staff, Level.hearing, Level.full][which]
      _ = register.save_kind(porch.kind, kind(level, level))
    }
    :withdraw => register.decide(first_case, :withdrawn, "", today)
    :reopen => register.reopen(first_case, today)
  }
}

// What a clerk who looked at every midnight would write down, if the case was ready to be decided.
data Minute { date: Date, work: List<Work>, level: Level }

fn minute_of(register: Register, day: Int) -> Minute? {
  case = register.cases[first_case]
  if plan_on(register, day).0 != :to_decide { return none }
  Minute { date: march(day), work: case.current.work, level: register.level_of(case) }
}

test "a case can be decided after its hearing just if a clerk who stayed up would say so" (
  start: Pick,
  moves: List<Move>,
) {
  var register = with_booked_porch(), day = [1, 14, 15][start]
  var minute: Minute? = none, when_closed: Minute? = none
  for move in moves {
    was = copy register.cases[first_case]
    if move is :sleep(days) | :step(:wait(days)) {
      for _ in 0..min([1, 1, 10][days], 31 - day) {
        if was.hearing == march(day) {
          minute = if was.is_open() { minute_of(register, day) } else { when_closed }
        }

        day += 1
      }
    } else {
      if was.is_open() { when_closed = minute_of(register, day) }
      register.end_days(march(day))
      make_move(edit register, move, march(day)) catch _ { continue }
    }

    case = register.cases[first_case]
    if case.hearing != was.hearing { minute = none }
    if case.is_open() and case.hearing is some(date) and date < march(day) {
      level = register.level_of(case)
      is_ready = level.needs_hearing()
        and minute is some(held)
        and Int(level) <= Int(held.level)
        and case.current.work.all(
          work => case.current.work.count(it => it == work) <= held.work.count(it => it == work)
        )

      var shown = copy register
      shown.end_days(march(day))
      expect (plan_on(shown, day) == (:to_decide, Int(date.day), [])) == is_ready
    }
  }
}

const sessions = [15, 17, 25, 31]

type Session = Int where 0 <= it <= 3

type Turn =
  | next_day
  | carry_over
  | carry_to(Session)
  | set_venue(Session, Pick)
  | set_body(Session, Bool)
  | set_limit(Pick)
  | move(Move)

// A clerk's note of a continued hearing. `held` are its earlier sessions, `heard` is the minute of
// the last of those, and `minute` is that of the new session.
data Note { held: List<Date>, to: Date, is_at_library: Bool, heard: Minute, minute: Minute? = none }

fn Minute.covers(self, work: [Work], level: Level) -> Bool {
  Int(level) <= Int(@level)
    and work.all(one => work.count(it => it == one) <= @work.count(it => it == one))
}

// This goes by the committee's words, and shares no code with the rules for continuances.
fn Note.stands(self, register: Register, today: Date) -> Bool {
  case = register.cases[first_case]
  (work, level) = (case.current.work, register.level_of(case))
  is_announced = if today <= @to {
    @is_at_library == (register.hearings[@to].venue == "Library")
  } else {
    @minute is some(minute) and minute.covers(work, level)
  }

  is_announced
    and level.needs_hearing()
    and @heard.covers(work, level)
    and (level != :full or (@held + [@to]).all(date => register.hearings[date].is_full_committee))
}

// What the clerk would minute of the case today, if it's ready to be decided.
fn minute_by(note: Note?, register: Register, day: Int) -> Minute? {
  case = register.cases[first_case]
  is_ready = match note {
    some(it) => case.is_open() and it.to <= march(day) and it.stands(register, march(day))
    none => plan_on(register, day).0 == :to_decide
  }

  if not is_ready { return none }
  Minute { date: try case.hearing, work: case.current.work, level: register.level_of(case) }
}

// Tries a continuance, which has to be accepted just if the clerk would accept it.
fn try_continuing(edit register: Register, edit note: Note?, to: Date, day: Int) {
  ready = minute_by(note, register, day)
  held: List<Date> = (note?.held else []) + (if ready is some(it) { [it.date] } else { [] })
  is_allowed = ready is some(now)
    and register.hearings.get(to) is some(session)
    and to.day > now.date.day
    and day <= to.day <= held[0].day + register.longest_continuance
    and (session.is_full_committee or now.level != :full)

  recorded = register.cases[first_case].day_end
  register.continue_hearing(first_case, to, "", march(day)) catch _ {
    expect not is_allowed
    return
  }

  expect is_allowed
  var heard = ready else panic("it was allowed")
  if heard.date < march(day) and recorded is some(:heard(then)) {
    heard = note?.minute else Minute { ..heard, work: then.work, level: then.level }
  }

  note = Note { held, to, is_at_library: register.hearings[to].venue == "Library", heard }
}

fn take_turn(edit register: Register, turn: Turn, today: Date) {
  match turn {
    :next_day | :carry_over | :carry_to(_) => {}
    :set_venue(which, venue) => {
      session = register.hearings.get(march(sessions[which])) else return
      register.change_hearing(Hearing { ..session, venue: ["Hall", "hall.", "Library"][venue] })
    }
    :set_body(which, is_full_committee) => {
      session = register.hearings.get(march(sessions[which])) else return
      register.change_hearing(Hearing { ..session, is_full_committee })
    }
    :set_limit(which) => register.longest_continuance = [9, 10, 16][which]
    :move(move) => make_move(edit register, move, today)
  }
}

test "a continuance stands, lapses and ends just when a clerk who stayed up would say so" (
  start: Session,
  is_full: Bool,
  turns: List<Turn>,
) {
  var register = with_booked_porch(), day = 15
  for date in [17, 31] { register.add_hearing(hearing_on(date)) }

  if is_full {
    set_notice(edit register, 100, 10)
    _ = register.save_kind(porch.kind, kind(:full, :full))
    register.book(first_case, march(15), march(1))
  }

  var note: Note? = none, continued_from = List<Date>(), needs_all_letters = false
  for turn in [Turn.carry_to(start)] + turns {
    was = copy register.cases[first_case]
    ready = minute_by(note, register, day)
    match turn {
      :next_day | :move(:sleep(_)) | :move(:step(:wait(_))) => {
        for _ in 0..min(if turn == :move(:sleep(2)) { 8 } else { 1 }, 31 - day) {
          minute = minute_by(note, register, day)
          if edit note is some(it) and it.to == march(day) and was.is_open() { it.minute = minute }
          day += 1
        }
      }
      :carry_to(which) => try_continuing(edit register, edit note, march(sessions[which]), day)
      :carry_over => {
        next = sessions.first_where(it => it >= day and was.hearing != march(it)) else 31
        try_continuing(edit register, edit note, march(next), day)
      }
      else => take_turn(edit register, turn, march(day)) catch _ { continue }
    }

    register.end_days(march(day))
    case = register.cases[first_case]
    if note is some(it) and it.to != was.hearing and it.to == case.hearing {
      continued_from.push(it.held[it.held.size - 1])
      needs_all_letters = true
    }

    // The first letters after a continuance go to everyone in range, with the full period.
    is_mailed = case.mailings.size > was.mailings.size
    if is_mailed and needs_all_letters {
      request = register.request(case) else panic("it's just been booked")
      mailing = case.mailings[was.mailings.size]
      expect mailing.letters.map(it => it.owner) == request.owners
      expect day + request.rule.days < mailing.notice.hearing.day
      needs_all_letters = false
    }

    if edit note is some(it) and was.is_open() and not case.is_open() and it.to == march(day) {
      it.minute = ready
    }

    if note is some(it) {
      is_closed_unheard = not case.is_open() and it.minute is none
      is_for_staff = case.current != was.current and not register.level_of(case).needs_hearing()
      if is_mailed or is_closed_unheard or is_for_staff or not register.hearings.has(it.to) {
        note = none
      }
    }

    stage = plan_on(register, day).0
    if case.is_open() and note is some(it) and it.stands(register, march(day)) {
      expect plan_on(register, day)
        == (if march(day) < it.to { :waiting } else { :to_decide }, Int(it.to.day), [])
    } else if needs_all_letters {
      expect stage is :fresh_notices | :to_sign | :closed
    }

    expect case.continuances.map(it => it.from) == continued_from
    expect continued_from.all(
      date => register.hearings.has(date) and seats_taken(register.cases, date) == 1
    )
  }
}

type Act =
  | approve
  | withdraw
  | reopen
  | sell
  | buy_back
  | add_paint
  | drop_paint
  | book_first
  | book_last
  | write_again
  | carry_on
  | undo
  | redo
  | sleep

fn perform(edit register: Register, act: Act, today: Date) {
  match act {
    :approve => register.decide(first_case, :approved, "", today)
    :withdraw => register.decide(first_case, :withdrawn, "", today)
    :reopen => register.reopen(first_case, today)
    :sell => sell_next_door(edit register)
    :buy_back => { _ = register.save_parcel(ParcelId(5), lot(bo, 50)) }
    :add_paint => register.amend(first_case, [porch, paint], today)
    :drop_paint => register.amend(first_case, [porch], today)
    :book_first => register.book(first_case, march(15), today)
    :book_last => register.book(first_case, march(31), today)
    :write_again => register.send_again(first_case, bo, today)
    :carry_on => register.continue_hearing(first_case, march(16), "", today)
    :undo | :redo | :sleep => {}
  }
}

// What a clerk writes down at midnight of a case that was heard that day, and of how it got there.
data Entered { work: List<Work>, mailings: List<Mailing>, continuances: List<Continuance> }

fn entered_at_midnight(register: Register, day: Int) -> Entered? {
  case = register.cases[first_case]
  if case.continuances.find_where(it => it.from == march(day)) is some(at) {
    link = case.continuances[at]
    (mailings, continuances) = (case.mailings[..link.mailings_before], case.continuances[..at])
    return Entered { work: link.heard.work, mailings, continuances }
  }

  if case.hearing != march(day) or plan_on(register, day).0 is not :to_decide | :closed {
    return none
  }

  Entered { work: case.current.work, mailings: case.mailings, continuances: case.continuances }
}

// A page that's left open, and the clerk's own book, which Undo and Redo can't touch.
data Sitting { register: Register, history: Timeline, day: Int, book: Map<Int, Entered> = Map() }

fn Sitting.new(day: Int) -> Sitting {
  var register = with_dropped_paint()
  for date in [16, 31] { register.add_hearing(hearing_on(date)) }

  Sitting { register, history: Timeline(march(day)), day }
}

fn Sitting.go(edit self, direction: Direction) {
  if @history.go(direction, @register, march(@day)) is some(next) { @register = next.register }
}

fn Sitting.step(edit self, act: Act) {
  match act {
    :undo => @go(:back)
    :redo => @go(:forward)
    :sleep => {
      if entered_at_midnight(@register, @day) is some(entry) { @book[@day] = entry }
      @day = min(max(@day + 1, 15), 17)
    }
    else => {
      before = copy @register
      perform(edit @register, act, march(@day)) catch _ { return }
      if @register != before { @history.record(before, @register, "", march(@day)) }
    }
  }

  @register.end_days(march(@day))
  case = @register.cases[first_case]
  if case.hearing is some(date) and date.day < @day {
    // The exceptions are letters that are taken back, and a continuance that's brought back.
    entry = @book.get(date.day)
    still_counts = entry is some(it)
      and it.mailings == case.mailings[..min(it.mailings.size, case.mailings.size)]
      and it.continuances == case.continuances

    expect case.heard_by(march(@day))?.work == if still_counts { entry?.work } else { none }
  }
}

// Passes a midnight, and goes to each end of the history.
fn Sitting.sleep_and_sweep(edit self, steps: Int) {
  @step(:sleep)
  for act in [Act.undo, Act.redo] {
    for _ in 0..steps { @step(act) }
  }
}

test "wherever Undo and Redo go, a case was heard just if a clerk who stayed up would say so" (
  is_early: Bool,
  acts: List<Act>,
) {
  var sitting = Sitting(if is_early { 3 } else { 15 })
  for act in acts { sitting.step(act) }

  while sitting.day < 17 { sitting.sleep_and_sweep(acts.size) }
}

test "so it is after any three changes, however many of them were undone before midnight" {
  set_time_limit(120s)
  changes = Act.all.filter(it => it is not :undo | :redo | :sleep)
  var first = Sitting(each(3, 15))
  first.step(each(changes))
  for second in changes {
    for third in changes {
      var sitting = copy first
      for act in [second, third] { sitting.step(act) }

      for _ in 0..=3 {
        var later = copy sitting
        if later.day < 15 { later.step(:sleep) }
        later.sleep_and_sweep(3)
        sitting.step(:undo)
      }
    }
  }
}
