// What a clerk can do on Elm Street. Each model draws the kinds of act that it can judge.
import time { Date }
import ../hearings { Hearing }
import ../parcels { OwnerId, ParcelId }
import ../register {
  Register, ann, bo, cy, demolition, first_case, kind, lot, march, paint, plan_on, porch,
  set_notice,
}
import ../review { Level, Work }

// One of three values, which are listed where it's used.
pub type Pick = Int where 0 <= it <= 2

pub table Job | work: Work {
  paint       | paint
  porch       | porch
  demolition  | demolition
}

pub table Person | id: OwnerId {
  ann            | ann
  bo             | bo
  cy             | cy
}

pub table Lot | id: ParcelId | left: Int {
  next_door   | ParcelId(5)  | 50
  two_along   | ParcelId(6)  | 100
  far_off     | ParcelId(7)  | 200
}

// The 5th, 15th and 25th are on every model's calendar, and some add others.
pub table Session | day: Int {
  march_5         | 5
  march_15        | 15
  march_16        | 16
  march_17        | 17
  march_25        | 25
  march_31        | 31
}

pub type Act =
  | wait(Pick)
  | amend(Job, Job?)
  | sell(Lot, Person)
  | book(Session)
  | book_best
  | call_off(Session)
  | send_again(Person)
  | set_period(Pick)
  | set_distance(Pick)
  | set_level(Pick)
  | approve
  | withdraw
  | reopen
  | continue_to(Session)
  | continue_to_next
  | set_venue(Session, Pick)
  | set_body(Session, is_full_committee: Bool)
  | set_limit(Pick)
  | undo
  | redo

// The acts that bear on who has a letter, for an open case under Elm Street's own rules.
pub fn Act.is_about_letters(self) -> Bool {
  match self {
    :wait(_) | :amend(_, _) | :sell(_, _) | :book_best | :send_again(_) => true
    :book(session) | :call_off(session) => session is :march_5 | :march_15 | :march_25
    else => false
  }
}

pub type LetterAct = Act where it.is_about_letters()

// Does it to the first case, or fails if it's refused.
pub fn perform(edit register: Register, act: Act, today: Date) {
  rule = register.notice_rules.hearing
  match act {
    :amend(first, second) => {
      more: List<Work> = if second is some(job) { [job.work] } else { [] }
      register.amend(first_case, [first.work] + more, today)
    }
    :sell(sold, buyer) => { _ = register.save_parcel(sold.id, lot(buyer.id, sold.left)) }
    :book(session) => register.book(first_case, march(session.day), today)
    :book_best =>
      register.book(first_case, march(plan_on(register, today.day).1 else return), today)
    :call_off(session) => register.cancel_hearing(march(session.day))
    :send_again(person) => register.send_again(first_case, person.id, today)
    :set_period(which) => set_notice(edit register, rule.feet, [2, 10, 14][which])
    :set_distance(which) => set_notice(edit register, [0, 100, 200][which], rule.days)
    :set_level(which) => {
      level = [Level.staff, Level.hearing, Level.full][which]
      _ = register.save_kind(porch.kind, kind(level, level))
    }
    :approve => register.decide(first_case, :approved, "", today)
    :withdraw => register.decide(first_case, :withdrawn, "", today)
    :reopen => register.reopen(first_case, today)
    :continue_to(session) => register.continue_hearing(first_case, march(session.day), "", today)
    :set_venue(session, which) => {
      hearing = register.hearings.get(march(session.day)) else return
      register.change_hearing(Hearing { ..hearing, venue: ["Hall", "hall.", "Library"][which] })
    }
    :set_body(session, is_full_committee) => {
      hearing = register.hearings.get(march(session.day)) else return
      register.change_hearing(Hearing { ..hearing, is_full_committee })
    }
    :set_limit(which) => register.longest_continuance = [9, 10, 16][which]

    // These need the model's own date, calendar or history, so the model does them.
    :wait(_) | :continue_to_next | :undo | :redo => {}
  }
}
