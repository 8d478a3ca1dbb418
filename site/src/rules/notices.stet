// What neighbors have been told, and whether that still counts as notice.
import time { Date }
import ./edges { Feet }
import ./parcels { OwnerId }
import ./review { Level, Work }
import ./spelling

part proofs/notices

pub type Days = Int where 1 <= it <= 365, "Enter from 1 to 365 days."

pub data NoticeRule { feet: Feet, days: Days }

// Adding stricter work to an application can never cost a neighbor their notice, or shorten it.
pub data NoticeRules { hearing: NoticeRule, full: NoticeRule }
  where full.feet >= hearing.feet and full.days >= hearing.days

pub fn NoticeRules.at(self, level: Level) -> NoticeRule? {
  claim (result is not none) == level.needs_hearing()

  match level {
    :exempt | :staff => none
    :hearing => @hearing
    :full => @full
  }
}

// What a letter announces.
pub data Notice { work: List<Work>, level: Level, hearing: Date, venue: Text }

// A letter keeps the name and address that it went to. `holdings` are the owner's parcels in range.
pub data Letter { owner: OwnerId, name: Text, address: Text, holdings: List<Text> }

// The letters that went out together. `site` is the property's address. One that `is_resent` has a
// single letter, which the clerk chose to send again.
pub data Mailing {
  sent: Date,
  site: Text,
  feet: Feet,
  notice: Notice,
  letters: List<Letter>,
  is_resent: Bool = false,
}

pub fn Mailing.goes_to(self, owner: OwnerId) -> Bool {
  @letters.any(letter => letter.owner == owner)
}

pub spec fn has_one_letter_each(mailing: Mailing) -> Bool {
  every later in 0..mailing.letters.size {
    every earlier in 0..later {
      mailing.letters[earlier].owner != mailing.letters[later].owner
    }
  }
}

// Why an owner needs a letter.
pub table Lapse  | reason: Str {
  never_told     | "not yet told"
  other_site     | "told of a different address"
  other_work     | "told of different work"
  lighter_review | "told of a lighter review"
  other_hearing  | "told of a different hearing"
  too_late       | "told too late"
}

pub spec fn has_letter_to(owner: OwnerId, mailing: Mailing) -> Bool {
  any letter in mailing.letters { letter.owner == owner }
}

// A neighbor goes by the last letter that they got, so earlier ones don't count.
pub fn latest_to(owner: OwnerId, mailings: [Mailing]) -> read Mailing? {
  claim if result is some(latest) {
    any at in 0..mailings.size {
      mailings[at] == latest
        and has_letter_to(owner, latest)
        and every later in at + 1..mailings.size { not has_letter_to(owner, mailings[later]) }
    }
  } else {
    every mailing in mailings { not has_letter_to(owner, mailing) }
  }

  mailings.last_where(mailing => mailing.goes_to(owner))
}

// A notice period is in clear days: neither the day of mailing nor that of the hearing counts.
pub fn gives_full_period(sent: Date, hearing: Date, days: Days) -> Bool {
  hearing.day_number() - sent.day_number() > days
}

// The last day on which a letter leaves the full period, or none if the calendar has no such day.
pub fn last_day_to_mail(hearing: Date, days: Days) -> Date? {
  claim every sent: Date {
    gives_full_period(sent, hearing, days) == (result is some(last) and sent <= last)
  }

  hearing.plus_days(-days - 1)
}

// Each piece of work in `due` has its own in `told`, which differs from it at most in spelling.
pub spec fn has_all_of(told: [Work], due: [Work]) -> Bool {
  (plain_told, plain_due) = (told.map(it => it.plain()), due.map(it => it.plain()))
  every work in plain_due { plain_due.count_of(work) <= plain_told.count_of(work) }
}

// Whether a mailing announced at least this notice, about the address `site`, with `days` whole
// days before the hearing.
pub spec fn announces(mailing: Mailing, site: Str, due: Notice, days: Days) -> Bool {
  has_all_of(mailing.notice.work, due.work)
    and spelling.is_alike(mailing.site, site)
    and mailing.notice.level.is_at_least(due.level)
    and mailing.notice.hearing == due.hearing
    and spelling.is_alike(mailing.notice.venue, due.venue)
    and mailing.sent.day_number() + days + 1 <= due.hearing.day_number()
}

pub spec fn has_notice(
  owner: OwnerId,
  mailings: [Mailing],
  site: Str,
  due: Notice,
  days: Days,
) -> Bool {
  latest_to(owner, mailings) is some(mailing) and announces(mailing, site, due, days)
}

// Two pieces of work can be worded alike, and a letter about one chimney doesn't cover a second.
pub fn covers(told: [Work], due: [Work]) -> Bool {
  claim result == has_all_of(told, due)

  (plain_told, plain_due) = (told.map(it => it.plain()), due.map(it => it.plain()))
  plain_due.all(work => plain_due.count(it => it == work) <= plain_told.count(it => it == work))
}

// Why an owner still needs a letter with this notice, or none if the one that they have stands.
pub fn lapse(owner: OwnerId, mailings: [Mailing], site: Str, due: Notice, days: Days) -> Lapse? {
  claim (result is none) == has_notice(owner, mailings, site, due, days)

  // Nobody comes to a hearing and finds work that wasn't in their letter, or more of it.
  claim if result is none {
    latest_to(owner, mailings) is some(letter)
      and (every work in due.work {
        any told in letter.notice.work { told.plain() == work.plain() }
      })
      and due.work.size <= letter.notice.work.size
  }

  mailing = latest_to(owner, mailings) else return :never_told
  if not spelling.is_alike(mailing.site, site) { return :other_site }
  told = mailing.notice
  if not covers(told.work, due.work) { return :other_work }
  proof covered_work_is_no_longer(told.work.map(it => it.plain()), due.work.map(it => it.plain()))
  if not told.level.is_at_least(due.level) { return :lighter_review }
  if told.hearing != due.hearing { return :other_hearing }
  if not spelling.is_alike(told.venue, due.venue) { return :other_hearing }
  if not gives_full_period(mailing.sent, due.hearing, days) { return :too_late }
  none
}

// Adds a mailing to a case's record, unless it has no letters.
pub fn record(edit mailings: List<Mailing>, mailing: Mailing) {
  claim mailings == if mailing.letters.is_empty() { old mailings } else { old mailings + [mailing] }
  claim every owner: OwnerId {
    latest_to(owner, mailings)
      == if mailing.goes_to(owner) { some(mailing) } else { latest_to(owner, old mailings) }
  }

  if not mailing.letters.is_empty() { mailings.push(mailing) }
}

// A change of spelling alone never makes a letter due, and never saves one.
pub proof fn spelling_needs_no_letter(
  owner: OwnerId,
  mailings: [Mailing],
  site: Str,
  new_site: Str,
  due: Notice,
  respelled: Notice,
  days: Days,
) {
  claim if spelling.is_alike(site, new_site)
      and spelling.is_alike(due.venue, respelled.venue)
      and due.work.map(it => it.plain()) == respelled.work.map(it => it.plain())
      and (due.level, due.hearing) == (respelled.level, respelled.hearing) {
    has_notice(owner, mailings, site, due, days)
      == has_notice(owner, mailings, new_site, respelled, days)
  }
}
