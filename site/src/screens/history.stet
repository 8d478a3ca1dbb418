import locale
import time { Date }
import ../rules/cases { Case, CaseId, Decision }
import ./wording

// Entries are ordered by `place`: the mailings before them, and then the amendments.
data Entry { date: Date, title: Text, detail: Text, place: (Int, Int), is_mailing: Bool = false }

fn decision_entry(decision: Decision, place: (Int, Int)) -> Entry {
  Entry { date: decision.date, title: decision.outcome.label, detail: decision.note, place }
}

fn entries(case: Case) -> List<Entry> {
  var all = List<Entry>()
  for index, version in case.earlier + [case.current] {
    title = if index == 0 { "Filed" } else { "Amended" }
    detail = version.work.map(wording.work_in_full).join("; ")
    all.push(Entry { date: version.date, title, detail, place: (version.mailings_before, index) })
  }

  for reopening in case.reopenings {
    place = (reopening.mailings_before, reopening.amendments_before)
    all.push(decision_entry(reopening.decision, place))
    all.push(Entry { date: reopening.date, title: "Reopened", detail: "", place })
  }

  for index, mailing in case.mailings {
    title = "Mailed {wording.letter_count(mailing.letters.size)}"
    detail = "For the {locale.date(mailing.notice.hearing)} hearing"
    place: (Int, Int) = (index, case.earlier.size)
    all.push(Entry { date: mailing.sent, title, detail, place, is_mailing: true })
  }

  if case.decision is some(decision) {
    all.push(decision_entry(decision, (case.mailings.size, case.earlier.size)))
  }

  // The sort is stable, so entries with the same place stay in the order that they're added here.
  all.sorted_by(entry => entry.place)
}

pub view History(id: CaseId, case: Case) {
  <section class="stack">
    <h2>"History"</h2>
    <ul class="list history">
      for index, entry in entries(case) key index {
        <li>
          <div>
            if entry.is_mailing {
              <a href="/cases/{Int(id)}/letters/{entry.place.0 + 1}">
                <strong>{entry.title}</strong>
              </a>
            } else {
              <strong>{entry.title}</strong>
            }
            <small>{entry.detail}</small>
          </div>
          <time class="muted">{locale.date(entry.date)}</time>
        </li>
      }
    </ul>
  </section>
}
