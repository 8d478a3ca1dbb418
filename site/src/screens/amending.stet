// Amending an application, and seeing first what that does to its notices.
import locale
import router
import ../app { Layout, Missing }
import ../desk
import ../rules/cases { Case, CaseId }
import ../rules/neighbors { Neighbor }
import ../rules/notices { Lapse }
import ../rules/register { Plan }
import ../rules/review { Work }
import ./findings { Findings, NoticeArea }
import ./wording
import ./work_editor { WorkEditor }

view AmendScreen(id: Int) at "/cases/{id}/amend" in Layout {
  if desk.register.cases.get(CaseId(id)) is some(case) and case.is_open() {
    // The form starts over if the case is amended under it, as from another tab.
    <Amendment key={case.earlier.size} id={CaseId(id)} case={case}/>
  } else {
    <Missing what="open case"/>
  }
}

view Amendment(id: CaseId, case: Case) {
  var lines = work_editor.lines_of(case.current.work)
  live work = work_editor.work_of(@lines)
  live is_changed = @work != case.current.work
  live amended = desk.register.amended(case, @work, desk.today)
  live plan = desk.register.plan(@amended, desk.today)
  live in_range = neighbors.list(desk.register, @amended, @plan)

  task guard_the_draft {
    run while @is_changed

    await router.ask_before_leaving("Leave without saving this amendment?")
  }

  site = desk.register.site_of(case)

  <title>"Amend {case.number(id)}"</title>
  <header>
    <hgroup>
      <h1>"Amend {case.number(id)}"</h1>
      <p>"{site.address}. {wording.listing_summary(site.listing)}"</p>
    </hgroup>
  </header>
  <div class="spread">
    <form class="stack" on.submit={await save(id, @work)}>
      <WorkEditor lines={edit @lines} listing={copy site.listing}/>
      <footer>
        <button class="primary" disabled={not @is_changed or @lines.is_empty()}>
          "Save amendment"
        </button>
        <a class="button ghost" href="/cases/{Int(id)}">"Cancel"</a>
      </footer>
    </form>
    <div class="stack">
      if @lines.is_empty() {
        <p class="alert">"An application needs some work. To drop it all, withdraw the case."</p>
      } else {
        (headline, detail) = verdict(case, @plan, @in_range)
        <div class="next-step stage-{@plan.stage.name}" role="status">
          <div><h2>{headline}</h2><p>{detail}</p></div>
        </div>
        <Findings case={@amended} plan={@plan} in_range={@in_range}/>
      }
      <NoticeArea case={@amended} plan={@plan} in_range={@in_range}/>
    </div>
  </div>
}

fn save(id: CaseId, work: [Work]) {
  saved =
    await desk.change("Amendment saved.", (edit register, today) => register.amend(id, work, today))
  if saved is not none { router.replace("/cases/{Int(id)}") }
}

// A headline and its explanation. `case` is as it stands, and `plan` is for the amended one.
fn verdict(case: Case, plan: Plan, in_range: [Neighbor]) -> (Text, Text) {
  if plan.request is none {
    seat = if case.hearing is none { "" } else { " The case comes off its agenda." }
    return ("No notices needed", "This work doesn't need a hearing.{seat}")
  }

  timing = hearing_change(case, plan)
  if case.mailings.is_empty() {
    return (
      "Notices to mail",
      "None have gone out yet, so the first will describe this work. {timing}",
    )
  }

  if plan.owed.is_empty() {
    is_continued = case.continuance() is not none
    cover = if is_continued { "The continuance covers" } else { "The letters already mailed cover" }
    return ("No fresh notices needed", "{cover} this work. {timing}")
  }

  (
    "Fresh notices needed",
    "{wording.letter_count(plan.owed.size)} to mail: {reasons(in_range)}. {timing}",
  )
}

fn reasons(in_range: [Neighbor]) -> Text {
  var phrases = List<Text>()
  for lapse in Lapse.all {
    count = in_range.count(it => it.standing == :owed(lapse))
    if count > 0 {
      phrases.push("{count.with_noun("owner", "owners")} {lapse.reason}")
    }
  }

  phrases.join(", ")
}

fn hearing_change(case: Case, plan: Plan) -> Text {
  hearing = plan.hearing else return "No hearing on the calendar can take it."
  day = locale.date(hearing.date, :month_and_day)
  booked = case.hearing else return "The earliest hearing is {day}."
  if booked == hearing.date { return "The {day} hearing stands." }
  "It loses the {locale.date(booked, :month_and_day)} hearing, and the earliest is now {day}."
}
