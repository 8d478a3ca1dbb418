// The three things that the register works out for a case: its review, its notice and its hearing.
import fields
import icons { Icon }
import locale
import extra/data_table { column }
import ../desk
import ../map/notice_map { NoticeMap }
import ../rules/cases { Case }
import ../rules/neighbors { Holding, Neighbor }
import ../rules/parcels { OwnerId }
import ../rules/register { Plan }
import ./wording

pub view Findings(case: Case, plan: Plan, in_range: [Neighbor]) {
  <dl class="findings">
    <div class="level-{plan.level.name}">
      <dt><Icon name={icons.scale}/>"Review"</dt>
      <dd>{plan.level.label}</dd>
      <dd>{wording.level_cause(desk.register, case, plan.level)}</dd>
    </div>
    <div>
      <dt><Icon name={icons.mail}/>"Notice"</dt>
      if plan.request is some(request) {
        <dd>{in_range.size.with_noun("owner", "owners")}</dd>
        parcel_count = in_range.sum(it => it.holdings.size).with_noun("parcel", "parcels")
        <dd>"{parcel_count} within {request.rule.feet} ft"</dd>
      } else {
        <dd>"Not needed"</dd>
      }
    </div>
    <div>
      <dt><Icon name={icons.gavel}/>"Hearing"</dt>
      if plan.hearing is some(hearing) {
        <dd>{locale.date(hearing.date)}</dd>
        <dd>{wording.hearing_terms(case, plan, hearing, desk.today)}</dd>
      } else if plan.level.needs_hearing() {
        <dd>"None eligible"</dd>
      } else {
        <dd>"Not needed"</dd>
      }
    </div>
  </dl>
}

// The map and the notice list. Pointing at an owner in the list measures their parcels on the map.
pub view NoticeArea(
  case: Case,
  plan: Plan,
  in_range: List<Neighbor>,
  can_send_again: Bool = false,
  on.send_again: OwnerId,
) {
  var measured: OwnerId? = none

  <NoticeMap
    register={desk.register}
    site={desk.register.site_of(case)}
    feet={plan.request?.rule.feet}
    neighbors={in_range}
    measured={@measured}
  />
  if not in_range.is_empty() {
    <NoticeList
      in_range={in_range}
      can_send_again={can_send_again}
      on.point={@measured = value}
      on.send_again={on.send_again(value)}
    />
  }
}

type Tone = success | warning | muted

data NeighborRow { id: Int, name: Text, parcels: Text, feet: Int, letter: Text, tone: Tone }
NeighborRow is fields.Fields

// The row's distance is the nearest parcel's, so one that's farther off has its own beside it.
fn holding_label(holding: Holding, nearest: Int) -> Text {
  if holding.feet == nearest { return holding.parcel.address }
  "{holding.parcel.address} ({holding.feet} ft)"
}

fn neighbor_row(neighbor: Neighbor) -> NeighborRow {
  feet = neighbor.holdings[0].feet
  (letter, tone) = match neighbor.standing {
    :told(sent) => ("Mailed {locale.date(sent, :month_and_day)}", Tone.success)
    :owed(lapse) => ("Due: {lapse.reason}", Tone.warning)
    :since_hearing => (Text("In range since the hearing"), Tone.muted)
  }

  NeighborRow {
    id: Int(neighbor.owner),
    name: neighbor.name,
    parcels: neighbor.holdings.map(it => holding_label(it, feet)).join(", "),
    feet,
    letter,
    tone,
  }
}

view NoticeList(
  in_range: List<Neighbor>,
  can_send_again: Bool,
  on.point: OwnerId?,
  on.send_again: OwnerId,
) {
  live columns = [
    column("name", "Owner", cell_class: "wrap"),
    column("parcels", "Parcels in range", cell_class: "wrap"),
    column("feet", "Edge to edge", width: 130),
    column("letter", "Letter", width: 230, cell_class: "wrap"),
  ]
  live table =
    data_table.table(in_range.map(neighbor_row), row => "{row.id}", @columns, is_paged: false)

  <data_table.Table
    table={@table}
    label="Notice list"
    class="notice-list"
    on.pointerleave={on.point(none)}
  >
    view row(index, row) {
      <data_table.TableRow
        table={@table}
        index={index}
        row={row}
        on.pointerenter={on.point(OwnerId(row.record.id))}
      >
        view cell(neighbor, field) {
          <NeighborCell row={neighbor} field={field}/>
          if can_send_again and field == "letter" {
            <button
              class="link send-again"
              aria-label="Send again to {neighbor.name}"
              on.click={on.send_again(OwnerId(neighbor.id))}
            >
              "Send again"
            </button>
          }
        }
      </data_table.TableRow>
    }
  </data_table.Table>
}

view NeighborCell(row: NeighborRow, field: Text) {
  match field {
    "name" => "{row.name}"
    "parcels" => "{row.parcels}"
    "feet" => "{row.feet} ft"
    else => <span class={row.tone.name}>{row.letter}</span>
  }
}
