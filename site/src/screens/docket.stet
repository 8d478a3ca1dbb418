// The first screen: every case, with those that need the clerk first.
import fields
import time { Date }
import extra/data_table { DataTable, column }
import ../app { Layout }
import ../desk
import ../rules/cases { Case, CaseId }
import ../rules/register { Register, Stage }
import ../rules/review { Level }
import ./badges { LevelBadge }
import ./wording

data CaseRow {
  id: Int,
  number: Text,
  property: Text,
  applicant: Text,
  work: Text,
  level: Level,
  stage: Stage,
  status: Text,
  hearing: Date?,
}

CaseRow is fields.Fields

fn case_row(register: Register, id: CaseId, case: Case, today: Date) -> CaseRow {
  plan = register.plan(case, today)
  CaseRow {
    id: Int(id),
    number: case.number(id),
    property: register.site_of(case).address,
    applicant: case.applicant,
    work: wording.work_summary(case.current.work),
    level: plan.level,
    stage: plan.stage,
    status: wording.status(case, plan.stage),
    // A date whose notices have lapsed isn't one to rely on.
    hearing: if plan.owed.is_empty() { case.hearing } else { none },
  }
}

view Docket() at "/" in Layout {
  live rows = desk.register.cases.map((id, case) => case_row(desk.register, id, case, desk.today))

  <title>"Cases"</title>
  <header><h1>"Case register"</h1></header>
  <CaseTable rows={@rows}/>
}

view CaseTable(rows: List<CaseRow>) {
  live levels = Level.all.map(it => data_table.FilterOption { value: it.name, label: it.label })
  live columns = [
    column("property", "Property", also_shows: ["applicant"]),
    column("number", "Case"),
    column("work", "Work", cell_class: "wrap"),
    column("level", "Review", options: @levels),
    column("stage", "Status", also_shows: ["status"]),
    column("hearing", "Hearing"),
  ]
  live table = data_table.table(rows, row => row.number, @columns, default_sort: "stage")

  <DataTable table={@table} label="Cases" empty="No applications have been filed yet.">
    view cell(row, field) {
      match field {
        "property" => <strong>{row.property}</strong>
        "level" => <LevelBadge level={row.level}/>
        "stage" => <span class="stage stage-{row.stage.name}">{row.status}</span>
        else => "{@table.cell_text(row, field)}"
      }
    }
  </DataTable>
}
