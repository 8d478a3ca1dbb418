// Which hearings can take a case.
import time { Date }
import ./notices { Mailing, Notice, NoticeRule, has_notice }
import ./parcels { OwnerId }
import ./review { Level, Work }

pub type Seats = Int where 1 <= it <= 99, "Enter from 1 to 99 cases."

// The committee meets at most once a day, so a hearing is known by its date. `venue` is its time
// and place, and `seats` is how many cases it can hear.
pub data Hearing { date: Date, venue: Text, seats: Seats, is_full_committee: Bool }

pub fn Hearing.may_hear(self, level: Level) -> Bool { @is_full_committee or level != :full }

// A hearing, with how many of its seats other cases hold.
pub data Slot { hearing: Hearing, taken: Int }

// What a case asks of a hearing: who has to be told what, and what they've been told so far.
// `site` is the property's address, and `mailings` leaves out any from before a continuance.
pub data Request {
  site: Text,
  work: List<Work>,
  level: Level,
  rule: NoticeRule,
  owners: List<OwnerId>,
  mailings: List<Mailing>,
}

pub table Obstacle | reason: Str {
  past             | "Already held"
  wrong_body       | "Not the full committee"
  too_soon         | "Inside the notice period"
  no_room          | "Agenda is full"
  not_later        | "The session just held"
  beyond_limit     | "Beyond the limit"
}

pub fn Request.notice_for(self, hearing: Hearing) -> Notice {
  Notice { work: @work, level: @level, hearing: hearing.date, venue: hearing.venue }
}

pub spec fn is_told(request: Request, owner: OwnerId, hearing: Hearing) -> Bool {
  has_notice(owner, request.mailings, request.site, request.notice_for(hearing), request.rule.days)
}

// The owners who need a letter before the case can go to this hearing.
pub fn Request.owed(self, hearing: Hearing) -> List<OwnerId> {
  claim every owner: OwnerId {
    result.has(owner) == (@owners.has(owner) and not is_told(self, owner, hearing))
  }

  claim if @owners.all_distinct(owner => owner) { result.all_distinct(owner => owner) }

  due = @notice_for(hearing)
  @owners.filter(owner => notices.lapse(owner, @mailings, @site, due, @rule.days) is not none)
}

// The position of the mailing to print, for a case whose owners have all been told.
pub fn Request.mailing_to_print(self) -> Int? {
  // The clerk is never handed letters about some other hearing, address or work.
  claim every hearing: Hearing {
    if not @owners.is_empty() and (every owner in @owners { is_told(self, owner, hearing) }) {
      result is some(at)
        and @mailings.get(at) is some(mailing)
        and notices.announces(mailing, @site, @notice_for(hearing), @rule.days)
    }
  }

  @mailings.find_last_where(mailing => @owners.any(owner => mailing.goes_to(owner)))
}

// Every owner has had the full notice period, or would have it from a letter that's mailed today.
pub spec fn leaves_time(request: Request, hearing: Hearing, today: Date) -> Bool {
  every owner in request.owners {
    is_told(request, owner, hearing)
      or today.day_number() + request.rule.days + 1 <= hearing.date.day_number()
  }
}

pub spec fn can_take(slot: Slot, request: Request, today: Date) -> Bool {
  slot.hearing.date.day_number() >= today.day_number()
    and (slot.hearing.is_full_committee or request.level != :full)
    and slot.taken < slot.hearing.seats
    and leaves_time(request, slot.hearing, today)
}

// Why a hearing can't take the case, or none if it can.
pub fn Request.obstacle(self, slot: Slot, today: Date) -> Obstacle? {
  claim (result is none) == can_take(slot, self, today)

  hearing = slot.hearing
  if hearing.date.day_number() < today.day_number() { return :past }
  if not hearing.may_hear(@level) { return :wrong_body }
  can_mail_in_time = notices.gives_full_period(today, hearing.date, @rule.days)
  if not can_mail_in_time and not @owed(hearing).is_empty() { return :too_soon }
  if slot.taken >= hearing.seats { return :no_room }
  none
}

// The first hearing that can take the case. The slots can be in any order.
pub fn Request.earliest(self, slots: [Slot], today: Date) -> Hearing? {
  claim if result is some(first) {
    any slot in slots { slot.hearing == first and can_take(slot, self, today) }
  }

  claim every slot in slots {
    if can_take(slot, self, today) {
      result is some(first) and first.date.day_number() <= slot.hearing.date.day_number()
    }
  }

  open = slots.filter(slot => @obstacle(slot, today) is none)
  open.min_by(slot => slot.hearing.date.day_number())?.hearing
}
