// Writing again to one owner, whose letter has come back from the post office.
part of register

// The mailing that would take the place of this owner's letter, if it went out today.
pub fn Register.replacement(self, id: CaseId, owner: OwnerId, today: Date) -> Mailing {
  claim succeeds == (@cases.get(id) is some(case) and can_write_again(self, case, owner, today))
  claim if succeeds {
    @cases.get(id) is some(case) and is_replacement(self, case, owner, today, result)
  }

  case = @open_case(id)
  plan = @plan(case, today)
  prove identical(@cases.get(id), some(case))
  prove is_continued(case) == is_continued(@cases[id])
  prove plan.waits_on_letters() == awaits_hearing_by_letter(self, case, today)
  prove awaits_hearing_by_letter(self, case, today)
    == awaits_hearing_by_letter(self, @cases[id], today)
  if not plan.waits_on_letters() { fail Refusal.not_waiting }
  request = plan.request else panic("a case that's waiting needs a hearing")
  hearing = plan.hearing else panic("a case that's waiting is booked")
  if not request.owners.has(owner) { fail Refusal.not_on_list }

  // The new letter is the one that counts, so a late one would cost the case its date.
  if not notices.gives_full_period(today, hearing.date, request.rule.days) { fail Refusal.too_late }
  Mailing { ..@mailing(@site_of(case), request, hearing, [owner], today), is_resent: true }
}

pub fn Register.send_again(edit self, id: CaseId, owner: OwnerId, today: Date) {
  claim succeeds
    == ((old @cases).get(id) is some(was) and can_write_again(old self, was, owner, today))
  claim if fails { identical(self, old self) } else { changes_only(id, old self, self) }

  // It adds one letter, to that owner alone, and changes nothing else about the case.
  claim if succeeds and (old @cases).get(id) is some(was) {
    @cases.get(id) is some(now)
      and now.mailings.last() is some(added)
      and now == Case { ..was, mailings: now.mailings }
      and now.mailings == was.mailings + [added]
      and is_replacement(old self, was, owner, today, added)
  }

  // That owner goes by the new letter, and everyone else by the one that they had.
  claim if succeeds and (old @cases).get(id) is some(was) and @cases.get(id) is some(now) {
    every anyone: OwnerId {
      notices.latest_to(anyone, mailings_that_count(now))
        == if anyone == owner {
          now.mailings.last()
        } else {
          notices.latest_to(anyone, mailings_that_count(was))
        }
    }
  }

  // It never costs the applicant their date, or a neighbor their full notice.
  claim if succeeds {
    @cases.get(id) is some(now)
      and now.hearing is some(date)
      and @hearings.get(date) is some(hearing)
      and awaits_hearing_by_letter(self, now, today)
      and neighbors_have_notice(self, now, hearing)
  }

  mailing = @replacement(id, owner, today)
  var case = @open_case(id)
  spec was = (old @cases)[id]
  spec hearing = @hearings[mailing.notice.hearing]
  prove was.hearing == hearing.date and not is_continued(was) and not is_day_on_record(was, today)
  prove neighbors_have_notice(self, was, hearing)
  notices.record(edit case.mailings, mailing)
  @cases[id] = case
  proof live_mailings_follow(was, @cases[id], mailing)
  proof mailing_completes_notice(old self, self, was, @cases[id], hearing, mailing)
  prove not is_continued(@cases[id])
  prove due_level(self, @cases[id]) == due_level(old self, was)
  prove chain_holds(self, @cases[id])
  prove cases.adds_nothing_since(@cases[id], hearing.date)
  prove can_seat(self, @cases[id], hearing)
}
