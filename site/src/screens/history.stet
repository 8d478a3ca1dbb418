import locale
import time { Date }
import ../rules/cases { Case, CaseId, Decision }
import ./wording

// Entries are ordered by the mailings before them, then the amendments, and then the reopenings.
type Place = (Int, Int, Int)

data Entry { date: Date, title: Text, detail: Text, place: Place, is_mailing: Bool = false }

fn decision_entry(decision: Decision, place: Place) -> Entry {
  Entry { date: decision.date, title: decision.outcome.label, detail: decision.note, place }
}

fn entries(case: Case) -> List<Entry> {
  var all = List<Entry>()
  for index, version in case.earlier + [case.current] {
    title = if index == 0 { "Filed" } else { "Amended" }
    detail = version.work.map(wording.work_in_full).join("; ")
    place: Place = (version.mailings_before, index, 0)
    all.push(Entry { date: version.date, title, detail, place })
  }

  for link in case.continuances {
    detail = "From {locale.date(link.from)} to {locale.date(link.to)}. {link.reason}"
    place: Place = (link.mailings_before, link.amendments_before, link.reopenings_before)
    all.push(Entry { date: link.date, title: "Continued", detail: detail.trim(), place })
  }

  for index, reopening in case.reopenings {
    place: Place = (reopening.mailings_before, reopening.amendments_before, index)
    all.push(decision_entry(reopening.decision, place))
    all.push(Entry { date: reopening.date, title: "Reopened", detail: "", place })
  }

  for index, mailing in case.mailings {
    title = match mailing.letters[..] {
      [letter] if mailing.is_resent => "Sent again to {letter.name}"
      else => "Mailed {wording.letter_count(mailing.letters.size)}"
    }

    detail = "For the {locale.date(mailing.notice.hearing)} hearing"
    place: Place = (index, case.earlier.size, case.reopenings.size)
    all.push(Entry { date: mailing.sent, title, detail, place, is_mailing: true })
  }

  if case.decision is some(decision) {
    all.push(
      decision_entry(decision, (case.mailings.size, case.earlier.size, case.reopenings.size))
    )
  }

  // The sort is stable, so entries with the same place stay in the order that they're added here.
  all.sorted_by(entry => entry.place)
}

pub view History(id: CaseId, case: Case) {
  <section class="stack">
    <h2>"History"</h2>
    <ul class="list history">
      for index, entry in entries(case) key index {
        <li>
          <div>
            if entry.is_mailing {
              <a href="/cases/{Int(id)}/letters/{entry.place.0 + 1}">
                <strong>{entry.title}</strong>
              </a>
            } else {
              <strong>{entry.title}</strong>
            }
            <small>{entry.detail}</small>
          </div>
          <time class="muted">{locale.date(entry.date)}</time>
        </li>
      }
    </ul>
  </section>
}
