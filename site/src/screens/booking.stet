// Choosing a hearing for a case, and mailing its notices.
import locale
import widgets/dialog
import ../desk
import ../rules/cases { Case, CaseId }
import ../rules/hearings { Hearing, Request }
import ../rules/register { Plan }
import ./wording

pub action book(id: CaseId, hearing: Hearing, letter_count: Int) {
  skip if running

  day = locale.date(hearing.date, :long)
  if letter_count > 0 {
    question = "Record {wording.letter_count(letter_count)} as mailed today?"
    detail = "The notice period for the {day} hearing is counted from today's mail."
    if not await dialog.confirm(question, detail: detail, accept: "Record and book") { return }
  }

  _ = desk.change(
    "Booked for {day}.",
    (edit register, today) => register.book(id, hearing.date, today),
  )
}

pub view HearingChoices(id: CaseId, case: Case, plan: Plan, request: Request) {
  <section class="stack">
    <hgroup>
      <h2>"Hearings"</h2>
      if desk.today.plus_days(request.rule.days) is some(last_day) {
        <p>
          "For letters mailed today, the {request.rule.days}-day notice period runs through {locale.date(last_day, :month_and_day)}."
        </p>
      }
    </hgroup>
    if desk.coming_hearings.is_empty() { <p class="empty">"No hearings are scheduled."</p> }
    <ul class="list choices">
      for hearing in desk.coming_hearings key hearing.date {
        slot = desk.register.slot(case, hearing)
        day = locale.date(hearing.date, :month_and_day)
        <li>
          <div>
            <strong>{day}</strong>
            <small>"{wording.body(hearing)} · {wording.seats(desk.register, hearing)}"</small>
          </div>
          if case.hearing == hearing.date and not plan.needs_booking() {
            <span class="verdict badge success">"Booked"</span>
          } else if request.obstacle(slot, desk.today) is some(obstacle) {
            <span class="verdict muted">{obstacle.reason}</span>
          } else {
            <button class="verdict small" on.click={book(id, hearing, request.owed(hearing).size)}>
              "Book {day}"
            </button>
          }
        </li>
      }
    </ul>
  </section>
}
