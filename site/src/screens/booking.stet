// Choosing a hearing for a case, and mailing its notices.
import locale
import widgets/dialog
import ../desk
import ../rules/cases { Case, CaseId }
import ../rules/hearings { Request }
import ../rules/register { Offer, Plan }
import ./wording

pub action book(offer: Offer) {
  skip if running

  day = locale.date(offer.hearing.date, :long)
  if not offer.owed.is_empty() {
    question = "Record {wording.letter_count(offer.owed.size)} as mailed today?"
    detail = "The notice period for the {day} hearing is counted from today's mail."
    if not await dialog.confirm(question, detail: detail, accept: "Record and book") { return }
  }

  _ = await desk.change(
    "Booked for {day}.",
    (edit register, today) => offer.accept(edit register, today),
  )
}

pub view HearingChoices(id: CaseId, case: Case, plan: Plan, request: Request) {
  <section class="stack">
    <hgroup>
      <h2>"Hearings"</h2>
      if desk.today.plus_days(request.rule.days) is some(last_day) {
        <p>
          "For letters mailed today, the {request.rule.days}-day notice period runs through {locale.date(last_day, :month_and_day)}."
        </p>
      }
    </hgroup>
    if desk.coming_hearings.is_empty() { <p class="empty">"No hearings are scheduled."</p> }
    <ul class="list choices">
      for hearing in desk.coming_hearings key hearing.date {
        slot = desk.register.slot(case, hearing)
        day = locale.date(hearing.date, :month_and_day)
        <li>
          <div>
            <strong>{day}</strong>
            <small>"{wording.body(hearing)} · {wording.seats(desk.register, hearing)}"</small>
          </div>
          if case.hearing == hearing.date and not plan.needs_booking() {
            <span class="verdict badge success">"Booked"</span>
          } else if request.obstacle(slot, desk.today) is some(obstacle) {
            <span class="verdict muted">{obstacle.reason}</span>
          } else {
            <button
              class="verdict small"
              on.click={book(Offer { id, case, hearing, owed: request.owed(hearing) })}
            >
              "Book {day}"
            </button>
          }
        </li>
      }
    </ul>
  </section>
}
