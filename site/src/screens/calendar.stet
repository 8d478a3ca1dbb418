// The hearings, each with its agenda.
import locale
import time { Date }
import widgets/tabs
import ../app { Layout }
import ../desk
import ../rules/hearings { Hearing, Seats }
import ./form_dialog { FormDialog }
import ./wording

table Period | label: Str {
  coming     | "Coming"
  past       | "Past"
}

fn hearings_in(period: Period, all: [Hearing], today: Date) -> List<Hearing> {
  in_order = all.sorted_by(it => it.date)
  match period {
    :coming => in_order.filter(it => it.date >= today)
    :past => in_order.filter(it => it.date < today).reversed()
  }
}

view Calendar() at "/hearings" in Layout {
  var period = Period.coming
  var is_adding = false
  var editing: Hearing? = none
  live shown = hearings_in(@period, desk.register.hearings.values(), desk.today)

  <title>"Hearings"</title>
  <header>
    <h1>"Hearings"</h1>
    <button class="primary" on.click={@is_adding = true}>"Schedule a hearing"</button>
  </header>
  <tabs.Tabs
    id="period"
    aria-label="Period"
    items={Period.all}
    selected={@period}
    on.select={@period = value}
  >
    view label(choice) { "{choice.label}" }
  </tabs.Tabs>
  <tabs.Panel id="period">
    if @shown.is_empty() { <p class="empty">"There are no {@period.name} hearings."</p> }
    <div class="calendar">
      for hearing in @shown key hearing.date {
        <HearingCard hearing={hearing} on.change={@editing = hearing}/>
      }
    </div>
  </tabs.Panel>
  if @is_adding {
    <HearingDialog saved={none} on.close={@is_adding = false}/>
  }
  if @editing is some(hearing) {
    <HearingDialog saved={hearing} on.close={@editing = none}/>
  }
}

view HearingCard(hearing: Hearing, on.change) {
  day = locale.date(hearing.date)

  <article class="card stack">
    <div class="row">
      <h2>"{locale.date(hearing.date, :short_weekday)}, {day}"</h2>
      <button class="ghost small end" aria-label="Edit {day}" on.click={on.change()}>"Edit"</button>
    </div>
    <p class="muted">"{wording.body(hearing)} · {hearing.venue}"</p>
    <ul class="list agenda">
      for id, case in desk.register.cases if case.has_seat_on(hearing.date) {
        <li>
          <div>
            <a href="/cases/{Int(id)}">{desk.register.site_of(case).address}</a>
            <small>{wording.work_summary(case.current.work)}</small>
          </div>
          if case.continuances.last_where(it => it.from == hearing.date) is some(continuance) {
            <span class="stage continued">
              "Continued to {locale.date(continuance.to, :month_and_day)}"
            </span>
          } else {
            stage = desk.register.plan(case, desk.today).stage
            <span class="stage stage-{stage.name}">{wording.status(case, stage)}</span>
          }
        </li>
      }
    </ul>
    <p class="seats muted">{wording.seats(desk.register, hearing)}</p>
  </article>
}

fn save(opened: Hearing?, hearing: Hearing) -> Bool {
  saved = await desk.change("Hearing saved.", (edit register, _) => {
    seen = opened else return register.add_hearing(hearing)
    register.refuse_if_changed(:hearing(seen))
    register.change_hearing(hearing)
  })

  saved is not none
}

fn call_off(date: Date) -> Bool {
  await desk.change("Hearing called off.", (edit register, _) => register.cancel_hearing(date))
    is not none
}

// A new hearing starts with the details of the last one on the calendar.
view HearingDialog(saved: Hearing?, on.close) {
  live model = if saved is none {
    desk.register.hearings.values().max_by(it => it.date)
  } else {
    saved
  }

  var date: Date? = saved?.date
  var venue: Text = @model?.venue else ""
  var seats: Seats? = @model?.seats else 3
  var is_full_committee = saved?.is_full_committee else false
  live fields = (@date, @venue, @seats, @is_full_committee)
  var first_fields = @fields

  fn entered() -> Hearing? {
    if @venue.is_blank() { return none }
    Hearing {
      date: try @date,
      venue: @venue.trim(),
      seats: try @seats,
      is_full_committee: @is_full_committee,
    }
  }

  <FormDialog label="Hearing's details" is_edited={@fields != @first_fields} on.close={on.close()}>
    <form on.submit={if await save(saved, entered() else return) { on.close() }}>
      <h2>"Hearing's details"</h2>
      <label>
        "Date"
        <input type="date" min="{desk.today}" disabled={saved is not none} value={edit @date}/>
      </label>
      <label>"Time and place" <input placeholder="7:00 pm, Town Hall" value={edit @venue}/></label>
      <label>"Cases it can hear" <input inputmode="numeric" required value={edit @seats}/></label>
      <label>
        <input type="checkbox" checked={edit @is_full_committee}/>"The full committee sits"
      </label>
      <footer>
        if saved is some(hearing) {
          <button
            type="button"
            class="ghost danger"
            on.click={if await call_off(hearing.date) { on.close() }}
          >
            "Call it off"
          </button>
        }
        <button type="button" on.click={on.close()}>"Cancel"</button>
        <button class="primary" disabled={@date is none or @venue.is_blank()}>
          "Save hearing"
        </button>
      </footer>
    </form>
  </FormDialog>
}
