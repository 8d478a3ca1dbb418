// The committee's table. A change to it applies at once to every open case.
import fields
import extra/data_table { column }
import ../app { Layout }
import ../desk
import ../rules/review { Element, KindId, Level, WorkKind }
import ./continuance_form { ContinuanceForm }
import ./form_dialog { FormDialog }
import ./notice_form { NoticeForm }

data KindRow { id: Int, kind: WorkKind }
KindRow is fields.Fields

const new_kind = WorkKind {
  name: "",
  touches: [],
  non_contributing: :staff,
  contributing: :hearing,
  landmark: :hearing,
  protected: :hearing,
}

fn save(id: KindId?, opened: WorkKind, kind: WorkKind) -> Bool {
  saved = await desk.change("Review table changed.", (edit register, _) => {
    if id is some(known) { register.refuse_if_changed(:row(known, opened)) }
    register.save_kind(id, kind)
  }, is_quiet: true)

  saved is not none
}

fn remove(id: KindId) -> Bool {
  await desk.change("Row removed.", (edit register, _) => register.remove_kind(id)) is not none
}

view Rulebook() at "/rules" in Layout {
  var is_adding = false
  var editing: KindRow? = none
  live rows = desk.register.kinds.map((id, kind) => KindRow { id: Int(id), kind })
  live columns = [
    column("kind.name", "Work", sortable: false, cell_class: "wrap"),
    column("touches", "Touches", cell_class: "wrap", has_data: false),
    column("kind.non_contributing", "Non-contributing", sortable: false),
    column("kind.contributing", "Contributing", sortable: false),
    column("kind.landmark", "Landmark", sortable: false),
    column("kind.protected", "Protected feature", sortable: false),
  ]
  live table = data_table.table(@rows, row => "{row.id}", @columns, is_paged: false)

  <title>"Review table"</title>
  <header>
    <hgroup>
      <h1>"Review table"</h1>
      <p>
        "Work takes its property's column, or the last one if it touches a protected feature and that's stricter."
      </p>
    </hgroup>
    <button class="primary" on.click={@is_adding = true}>"Add a kind of work"</button>
  </header>
  <data_table.Table table={@table} label="Review table" empty="The table has no rows.">
    view cell(row, field) {
      match field {
        "kind.name" => <button class="link" on.click={@editing = row}>{row.kind.name}</button>
        "touches" => <span class="muted">{touched(row.kind)}</span>
        else => <LevelCell id={KindId(row.id)} kind={row.kind} field={field}/>
      }
    }
  </data_table.Table>
  <NoticeForm key={"{desk.register.notice_rules}"} saved={desk.register.notice_rules}/>
  <ContinuanceForm
    key={desk.register.longest_continuance}
    saved={desk.register.longest_continuance}
  />
  if @is_adding {
    <KindDialog id={none} saved={new_kind} on.close={@is_adding = false}/>
  }
  if @editing is some(row) {
    <KindDialog id={KindId(row.id)} saved={row.kind} on.close={@editing = none}/>
  }
}

fn touched(kind: WorkKind) -> Text {
  if kind.touches.size == Element.all.size { return "Everything" }
  if kind.touches.is_empty() { return "No feature" }
  kind.touches.map(it => it.label).join(", ")
}

view LevelCell(id: KindId, kind: WorkKind, field: Str) {
  match field {
    "kind.non_contributing" => <LevelSelect
      label="{kind.name}, non-contributing"
      level={kind.non_contributing}
      on.choose={_ = await save(id, kind, WorkKind { ..kind, non_contributing: value })}
    />
    "kind.contributing" => <LevelSelect
      label="{kind.name}, contributing"
      level={kind.contributing}
      on.choose={_ = await save(id, kind, WorkKind { ..kind, contributing: value })}
    />
    "kind.landmark" => <LevelSelect
      label="{kind.name}, landmark"
      level={kind.landmark}
      on.choose={_ = await save(id, kind, WorkKind { ..kind, landmark: value })}
    />
    else => <LevelSelect
      label="{kind.name}, protected"
      level={kind.protected}
      on.choose={_ = await save(id, kind, WorkKind { ..kind, protected: value })}
    />
  }
}

view LevelSelect(label: Str, level: Level, on.choose: Level) {
  <select class="level-{level.name}" aria-label={label} value={level} on.change={on.choose(value)}>
    for choice in Level.all { <option value={choice.name}>{choice.label}</option> }
  </select>
}

view KindDialog(id: KindId?, saved: WorkKind, on.close) {
  var name = saved.name
  var touches = saved.touches
  live is_edited = @name != saved.name or @touches != saved.touches

  fn set_touched(element: Element, is_touched: Bool) {
    @touches = Element.all.filter(it => if it == element { is_touched } else { @touches.has(it) })
  }

  fn entered() -> WorkKind {
    kind = WorkKind { ..saved, touches: @touches }
    if id is none { WorkKind { ..kind, name: @name.trim() } } else { kind.renamed(@name.trim()) }
  }

  <FormDialog label="Kind of work" is_edited={@is_edited} on.close={on.close()}>
    <form on.submit={if await save(id, saved, entered()) { on.close() }}>
      <h2>"Kind of work"</h2>
      <label>"Name" <input placeholder="Hang a sign" value={edit @name}/></label>
      <fieldset>
        <legend>"The features that it touches"</legend>
        for element in Element.all {
          <label>
            <input
              type="checkbox"
              checked={@touches.has(element)}
              on.change={set_touched(element, checked)}
            />
            {element.label}
          </label>
        }
      </fieldset>
      <footer>
        if id is some(known) {
          <button
            type="button"
            class="ghost danger"
            on.click={if await remove(known) { on.close() }}
          >
            "Remove"
          </button>
        }
        <button type="button" on.click={on.close()}>"Cancel"</button>
        <button class="primary" disabled={@name.is_blank()}>"Save row"</button>
      </footer>
    </form>
  </FormDialog>
}
