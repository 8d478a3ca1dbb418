// What a clerk can do to the first case on Elm Street, for the models to draw from.
import time { Date }
import ../hearings { Hearing }
import ../parcels { ParcelId }
import ../register {
  Register, ann, bo, cy, demolition, first_case, kind, lot, march, paint, plan_on, porch,
  sell_next_door, set_notice,
}
import ../review { Level }

pub type Pick = Int where 0 <= it <= 2

pub type Step =
  | wait(Pick)
  | amend(Pick, Pick)
  | sell(Pick, Pick)
  | book(Pick)
  | book_best
  | call_off(Pick)
  | send_again(Pick)

pub fn take_step(edit register: Register, step: Step, today: Date) {
  (all_work, days) = ([paint, porch, demolition], [5, 15, 25])
  match step {
    :wait(_) => {}
    :amend(a, b) => register.amend(first_case, [all_work[a], all_work[b]], today)
    :sell(which, buyer) => {
      _ = register.save_parcel(
        ParcelId(5 + which),
        lot([ann, bo, cy][buyer], [50, 100, 200][which]),
      )
    }
    :book(which) => register.book(first_case, march(days[which]), today)
    :book_best =>
      register.book(first_case, march(plan_on(register, today.day).1 else return), today)
    :call_off(which) => register.cancel_hearing(march(days[which]))
    :send_again(which) => register.send_again(first_case, [ann, bo, cy][which], today)
  }
}

pub type Move =
  | sleep(Pick)
  | step(Step)
  | set_period(Pick)
  | set_distance(Pick)
  | set_level(Pick)
  | withdraw
  | reopen

pub fn make_move(edit register: Register, move: Move, today: Date) {
  rule = register.notice_rules.hearing
  match move {
    :sleep(_) => {}
    :step(step) => take_step(edit register, step, today)
    :set_period(which) => set_notice(edit register, rule.feet, [2, 10, 14][which])
    :set_distance(which) => set_notice(edit register, [0, 100, 200][which], rule.days)
    :set_level(which) => {
      level = [Level.staff, Level.hearing, Level.full][which]
      _ = register.save_kind(porch.kind, kind(level, level))
    }
    :withdraw => register.decide(first_case, :withdrawn, "", today)
    :reopen => register.reopen(first_case, today)
  }
}

pub const sessions = [15, 17, 25, 31]

pub type Session = Int where 0 <= it <= 3

pub type Turn =
  | next_day
  | carry_over
  | carry_to(Session)
  | set_venue(Session, Pick)
  | set_body(Session, Bool)
  | set_limit(Pick)
  | move(Move)

pub fn take_turn(edit register: Register, turn: Turn, today: Date) {
  match turn {
    :next_day | :carry_over | :carry_to(_) => {}
    :set_venue(which, venue) => {
      session = register.hearings.get(march(sessions[which])) else return
      register.change_hearing(Hearing { ..session, venue: ["Hall", "hall.", "Library"][venue] })
    }
    :set_body(which, is_full_committee) => {
      session = register.hearings.get(march(sessions[which])) else return
      register.change_hearing(Hearing { ..session, is_full_committee })
    }
    :set_limit(which) => register.longest_continuance = [9, 10, 16][which]
    :move(move) => make_move(edit register, move, today)
  }
}

pub type Act =
  | approve
  | withdraw
  | reopen
  | sell
  | buy_back
  | add_paint
  | drop_paint
  | book_first
  | book_last
  | write_again
  | carry_on
  | undo
  | redo
  | sleep

pub fn perform(edit register: Register, act: Act, today: Date) {
  match act {
    :approve => register.decide(first_case, :approved, "", today)
    :withdraw => register.decide(first_case, :withdrawn, "", today)
    :reopen => register.reopen(first_case, today)
    :sell => sell_next_door(edit register)
    :buy_back => { _ = register.save_parcel(ParcelId(5), lot(bo, 50)) }
    :add_paint => register.amend(first_case, [porch, paint], today)
    :drop_paint => register.amend(first_case, [porch], today)
    :book_first => register.book(first_case, march(15), today)
    :book_last => register.book(first_case, march(31), today)
    :write_again => register.send_again(first_case, bo, today)
    :carry_on => register.continue_hearing(first_case, march(16), "", today)
    :undo | :redo | :sleep => {}
  }
}
