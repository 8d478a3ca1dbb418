// The first screen: every case, with those that need the clerk first.
import fields
import locale
import router
import time { Date }
import extra/data_table { DataTable, column }
import ../app { Layout }
import ../desk
import ../map/district_map { DistrictMap }
import ../map/drawing
import ../map/plat { Pin }
import ../rules/parcels { ParcelId }
import ../rules/edges { Point }
import ../rules/cases { Case, CaseId }
import ../rules/register { Register, Stage }
import ../rules/review { Level }
import ./badges { LevelBadge }
import ./wording

data CaseRow {
  id: Int,
  number: Text,
  parcel: Int,
  property: Text,
  spot: Point,
  applicant: Text,
  work: Text,
  level: Level,
  stage: Stage,
  status: Text,
  next_step: Text,
  hearing: Date?,
}

CaseRow is fields.Fields

fn case_row(register: Register, id: CaseId, case: Case, today: Date) -> CaseRow {
  plan = register.plan(case, today)
  CaseRow {
    id: Int(id),
    number: case.number(id),
    parcel: Int(case.parcel),
    property: register.site_of(case).address,
    spot: drawing.label_spot(register.site_of(case).outline),
    applicant: case.applicant,
    work: wording.work_summary(case.current.work),
    level: plan.level,
    stage: plan.stage,
    status: wording.status(case, plan.stage),
    next_step: wording.next_step(case, plan, today),
    // A date whose notices have lapsed isn't one to rely on.
    hearing: if plan.needs_booking() { none } else { case.hearing },
  }
}

view Docket() at "/" in Layout {
  live rows = desk.register.cases.map((id, case) => case_row(desk.register, id, case, desk.today))
  live open = @rows.filter(row => row.stage != :closed).sorted_by(row => Int(row.stage))

  <title>"Case register"</title>
  <header>
    <hgroup>
      <h1>"Case register"</h1>
      <p>"What review each alteration needs, who has to be told, and when it can be heard."</p>
    </hgroup>
    <a class="button primary" href="/apply">"New application"</a>
  </header>
  if desk.is_sample {
    <p class="alert">
      <span>
        "Alder Mills is a made-up district to try things in. "
        <a href="/setup">"Start your own in Setup."</a>
      </span>
    </p>
  } else if desk.register.parcels.is_empty() {
    <p class="alert">
      <span>
        "An application needs a property. " <a href="/parcels/new">"Add the first parcel."</a>
      </span>
    </p>
  }
  <div class="spread">
    <OpenCases open={@open}/>
    <CaseMap open={@open}/>
  </div>
  <section>
    <h2>"All cases"</h2>
    <CaseTable rows={@rows}/>
  </section>
}

view OpenCases(open: List<CaseRow>) {
  <section class="stack">
    <h2>{open.size.with_noun("open case", "open cases")}</h2>
    if open.is_empty() { <p class="empty">"Nothing is waiting for you."</p> }
    <ul class="list open-cases">
      for row in open key row.id {
        <li>
          <a href="/cases/{row.id}">
            <span class="case-number stage-{row.stage.name}">"{row.id}"</span>
            <div>
              <strong>"{row.property} · {row.status}"</strong><small>{row.next_step}</small>
            </div>
          </a>
        </li>
      }
    </ul>
  </section>
}

view CaseMap(open: List<CaseRow>) {
  fn go_to(parcel: ParcelId) {
    match open.first_where(row => row.parcel == Int(parcel)) {
      some(row) => router.push("/cases/{row.id}")
      none => router.push("/apply?parcel={Int(parcel)}")
    }
  }

  <DistrictMap
    register={desk.register}
    hint="Click a parcel to open or start a case"
    on.pick={go_to(value)}
  >
    // Where a parcel has several cases, the most pressing is drawn last, on top.
    for row in open.reversed() key row.id {
      <Pin at={row.spot} number={row.id} class="stage-{row.stage.name}"/>
    }
  </DistrictMap>
}

view CaseTable(rows: List<CaseRow>) {
  live levels = Level.all.map(it => data_table.FilterOption { value: it.name, label: it.label })
  live columns = [
    column("property", "Property", also_shows: ["applicant"]),
    column("number", "Case"),
    column("work", "Work", cell_class: "wrap"),
    column("level", "Review", options: @levels),
    column("stage", "Status", also_shows: ["status"]),
    column("hearing", "Hearing"),
  ]
  live table = data_table.table(rows, row => row.number, @columns, default_sort: "stage")

  <DataTable table={@table} label="Cases" empty="No applications have been filed yet.">
    view cell(row, field) {
      match field {
        "property" => <a class="row-link" href="/cases/{row.id}">{row.property}</a>
        "hearing" => if row.hearing is some(date) { "{locale.date(date)}" }
        "level" => <LevelBadge level={row.level}/>
        "stage" => <span class="stage stage-{row.stage.name}">{row.status}</span>
        else => "{@table.cell_text(row, field)}"
      }
    }
  </DataTable>
}
