import locale
import time { Date }
import ../rules/cases { Case, CaseId }
import ./wording

// `round` is the number of the mailing, for an entry that's about one.
data Entry { date: Date, title: Text, detail: Text, round: Int? = none }

fn entries(case: Case) -> List<Entry> {
  var all = List<Entry>()
  for index, version in case.earlier + [case.current] {
    title = if index == 0 { "Filed" } else { "Amended" }
    all.push(Entry {
      date: version.date,
      title,
      detail: version.work.map(wording.work_in_full).join("; "),
    })
  }

  for index, mailing in case.mailings {
    title = "Mailed {wording.letter_count(mailing.letters.size)}"
    detail = "For the {locale.date(mailing.notice.hearing)} hearing: {wording.work_summary(mailing.notice.work)}"
    all.push(Entry { date: mailing.sent, title, detail, round: index + 1 })
  }

  if case.decision is some(decision) {
    all.push(Entry { date: decision.date, title: decision.outcome.label, detail: decision.note })
  }

  all.sorted_by(entry => entry.date)
}

pub view History(id: CaseId, case: Case) {
  <section class="stack">
    <h2>"History"</h2>
    <ul class="list history">
      for index, entry in entries(case) key index {
        <li>
          <div>
            if entry.round is some(round) {
              <a href="/cases/{Int(id)}/letters/{round}"><strong>{entry.title}</strong></a>
            } else {
              <strong>{entry.title}</strong>
            }
            <small>{entry.detail}</small>
          </div>
          <time class="muted">{locale.date(entry.date)}</time>
        </li>
      }
    </ul>
  </section>
}
