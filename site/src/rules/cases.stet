// An application, and all that has happened to it.
import time { Date }
import ./notices { Mailing }
import ./parcels { OwnerId, ParcelId }
import ./review { Level, Work }

pub type CaseId = distinct Int

// The work as it was filed, or as it was amended. `mailings_before` counts the case's mailings at
// the time, which puts the events of a single day in order.
pub data Version { date: Date, work: List<Work>, mailings_before: Int = 0 }

pub table Outcome | label: Str {
  approved        | "Approved"
  denied          | "Denied"
  withdrawn       | "Withdrawn"
}

// A decision keeps the level that it was made at, whatever happens to the table later.
pub data Decision { date: Date, outcome: Outcome, level: Level, note: Text }

// A decision that was set aside on `date`. The counts put it in order among that day's events.
pub data Reopening { date: Date, decision: Decision, amendments_before: Int, mailings_before: Int }

// What a session had before it, and who was on the notice list of that hearing's first session.
pub data Heard { work: List<Work>, level: Level, owners: List<OwnerId> }

// How a case stood when its hearing's day ended, or when it was closed if that came first.
pub type DayEnd = heard(Heard) | unheard

// A hearing that was carried over from one session to another, as recorded on `date`. `venue` is
// the new session's time and place as announced, and `heard` is what the earlier one had before it.
// The counts put it in order among that day's events.
pub data Continuance {
  date: Date,
  from: Date,
  to: Date,
  venue: Text,
  reason: Text,
  heard: Heard,
  amendments_before: Int,
  mailings_before: Size,
  reopenings_before: Int,
}

// `day_end` is about the booking in `hearing`, and goes when that does.
pub data Case {
  parcel: ParcelId,
  applicant: Text,
  current: Version,
  earlier: List<Version> = [],
  mailings: List<Mailing> = [],
  hearing: Date? = none,
  day_end: DayEnd? = none,
  decision: Decision? = none,
  reopenings: List<Reopening> = [],
  continuances: List<Continuance> = [],
}

pub fn Case.is_open(self) -> Bool { @decision is none }

// How the hearing's day ended, if it has and that's on record. Otherwise today's records apply.
pub fn Case.day_end_by(self, today: Date) -> DayEnd? {
  if @hearing is some(date) and date < today { @day_end } else { none }
}

pub fn Case.heard_by(self, today: Date) -> Heard? {
  if @day_end_by(today) is some(:heard(heard)) { heard } else { none }
}

pub fn Case.end_booking(edit self) {
  @hearing = none
  @day_end = none
}

// The continuances that led to the present booking, from the first session on. Any other booking
// begins with a mailing, so they're the ones since the latest.
pub fn Case.chain(self) -> List<Continuance> {
  @continuances.filter(it => @hearing is not none and it.mailings_before == @mailings.size)
}

// The continuance that set the present booking's date, if it wasn't set by letters.
pub fn Case.continuance(self) -> Continuance? {
  latest = try @continuances.last()
  if @hearing is not none and latest.mailings_before == @mailings.size { latest } else { none }
}

// Each continuance goes forward, from where the one before it led unless letters came between, and
// the case is booked for where the last one leads.
pub fn Case.has_unbroken_chains(self) -> Bool {
  links = @continuances
  @spent_mailings() <= @mailings.size
    and (links.all(link => link.from < link.to and link.mailings_before <= @spent_mailings()))
    and (every at in 1..links.size {
      links[at - 1].mailings_before < links[at].mailings_before
        or links[at - 1].to == links[at].from
    })
    and if @continuance() is some(latest) { @hearing == latest.to } else { true }
}

// An announcement replaces the letters that came before it, so those are never notice again.
pub fn Case.spent_mailings(self) -> Size { @continuances.last()?.mailings_before else 0 }

pub fn Case.live_mailings(self) -> [Mailing] { @mailings[@spent_mailings()..] }

// A case keeps its seat at each session that it was continued from.
pub fn Case.has_seat_on(self, date: Date) -> Bool {
  @hearing == date or @continuances.any(it => it.from == date)
}

pub fn Case.filed(self) -> Date { @earlier.first()?.date else @current.date }

// The number that the case goes by in letters, such as HD-2027-004.
pub fn Case.number(self, id: CaseId) -> Text { "HD-{@filed().year}-{Int(id).zero_pad(3)}" }

// The application asks for no work that it didn't ask for at the end of that day.
pub spec fn adds_nothing_since(case: Case, date: Date) -> Bool {
  case.current.date <= date or any at in 0..case.earlier.size {
    case.earlier[at].date <= date
      and (every later in at + 1..case.earlier.size { case.earlier[later].date > date })
      and notices.has_all_of(case.earlier[at].work, case.current.work)
  }
}

// Whether a hearing on that day has all of the work before it. The register doesn't keep the time
// of day, so an amendment on the day itself is taken to come before the hearing.
pub fn Case.is_all_heard_on(self, date: Date) -> Bool {
  claim result == adds_nothing_since(self, date)

  if @current.date <= date { return true }
  heard = @earlier.last_where(version => version.date <= date) else return false
  notices.covers(heard.work, @current.work)
}

spec fn is_on_record(decision: Decision, case: Case) -> Bool {
  case.decision == decision or any reopening in case.reopenings { reopening.decision == decision }
}

// The filing is as it was, versions, mailings and continuances have only been added to, and no
// decision is lost.
pub spec fn keeps_past(was: Case, now: Case) -> Bool {
  now.parcel == was.parcel
    and now.applicant == was.applicant
    and now.filed() == was.filed()
    and (was.earlier + [was.current]).is_prefix_of(now.earlier + [now.current])
    and was.mailings.is_prefix_of(now.mailings)
    and was.continuances.is_prefix_of(now.continuances)
    and was.reopenings.is_prefix_of(now.reopenings)
    and if was.decision is some(made) { is_on_record(made, now) }
}
