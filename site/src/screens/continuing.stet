// Recording that a case's hearing goes on at a later session.
import locale
import time { Date }
import ../desk
import ../rules/cases { Case, CaseId }
import ./form_dialog { FormDialog }
import ./wording

fn record(id: CaseId, opened: Case, to: Date, reason: Str) -> Bool {
  continued = await desk.change(
    "Continued to {locale.date(to, :long)}.",
    (edit register, today) => {
      register.refuse_if_changed(:case(id, opened))
      register.continue_hearing(id, to, reason, today)
    },
  )

  continued is not none
}

pub view ContinueButton(id: CaseId, case: Case) {
  var is_open = false

  <button on.click={@is_open = true}>"Continue the hearing"</button>
  if @is_open {
    <ContinueDialog id={id} case={case} on.close={@is_open = false}/>
  }
}

view ContinueDialog(id: CaseId, case: Case, on.close) {
  var opened = case
  var chosen: Date? = none
  var reason = ""
  live sessions =
    desk.coming_hearings.map(it => (it, desk.register.bar_to_continuing(case, it, desk.today)))

  <FormDialog label="Continuance" is_edited={not @reason.is_blank()} on.close={on.close()}>
    <form
      on.submit={if await record(id, @opened, @chosen else return, @reason.trim()) { on.close() }}
    >
      <h2>"Continuance"</h2>
      <p class="muted">
        "Pick the session that the committee announced. It has to be within "
        "{desk.register.longest_continuance.with_noun("day", "days")} of the first."
      </p>
      if @sessions.all(((_, bar)) => bar is not none) {
        <p class="alert">"No session on the calendar can take this continuance."</p>
      }
      <ul class="list sessions" role="radiogroup" aria-label="Session">
        for (session, bar) in @sessions key session.date {
          day = locale.date(session.date, :month_and_day)
          <li role="none">
            <label>
              <input
                type="radio"
                name="session"
                aria-label={if bar is some(why) { "{day}: {why.reason}" } else { day }}
                disabled={bar is not none}
                checked={@chosen == session.date}
                on.change={@chosen = session.date}
              />
              <span>
                <strong>{day}</strong>
                <small>"{wording.body(session)} · {wording.seats(desk.register, session)}"</small>
              </span>
            </label>
            if bar is some(why) { <span class="muted">{why.reason}</span> }
          </li>
        }
      </ul>
      <label>"Reason (optional)" <input value={edit @reason}/></label>
      <footer>
        <button type="button" on.click={on.close()}>"Cancel"</button>
        <button class="primary" disabled={@chosen is none}>"Record the continuance"</button>
      </footer>
    </form>
  </FormDialog>
}
