import locale
import time { Date }
import ../rules/cases { Case, CaseId }
import ./wording

data Entry { date: Date, title: Text, detail: Text, mailings_before: Int, is_mailing: Bool = false }

fn entries(case: Case) -> List<Entry> {
  var all = List<Entry>()
  for index, version in case.earlier + [case.current] {
    title = if index == 0 { "Filed" } else { "Amended" }
    detail = version.work.map(wording.work_in_full).join("; ")
    all.push(Entry { date: version.date, title, detail, mailings_before: version.mailings_before })
  }

  for index, mailing in case.mailings {
    title = "Mailed {wording.letter_count(mailing.letters.size)}"
    detail = "For the {locale.date(mailing.notice.hearing)} hearing"
    all.push(Entry { date: mailing.sent, title, detail, mailings_before: index, is_mailing: true })
  }

  if case.decision is some(decision) {
    (title, detail) = (decision.outcome.label, decision.note)
    all.push(Entry { date: decision.date, title, detail, mailings_before: case.mailings.size })
  }

  // The sort is stable, so a version stays ahead of the mailing that followed it.
  all.sorted_by(entry => entry.mailings_before)
}

pub view History(id: CaseId, case: Case) {
  <section class="stack">
    <h2>"History"</h2>
    <ul class="list history">
      for index, entry in entries(case) key index {
        <li>
          <div>
            if entry.is_mailing {
              <a href="/cases/{Int(id)}/letters/{entry.mailings_before + 1}">
                <strong>{entry.title}</strong>
              </a>
            } else {
              <strong>{entry.title}</strong>
            }
            <small>{entry.detail}</small>
          </div>
          <time class="muted">{locale.date(entry.date)}</time>
        </li>
      }
    </ul>
  </section>
}
