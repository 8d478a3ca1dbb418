// The list of work in an application that's being filed or amended.
import icons { Icon }
import ../desk
import ../rules/review { Listing, Work }
import ./badges { LevelBadge }

// `row_first_name` tells the row that the work had when it came into the form from any other that
// comes to have its id. See `no_row` in review.stet.
pub data WorkLine { key id: Int, work: Work, row_first_name: Text? }

fn line_of(id: Int, work: Work) -> WorkLine {
  WorkLine { id, work, row_first_name: desk.register.kinds.get(work.kind)?.first_name() }
}

fn WorkLine.listed(self) -> Work { @work.as_listed_in(desk.register.kinds, @row_first_name) }

pub fn lines_of(all_work: [Work]) -> List<WorkLine> {
  List.filled_by(all_work.size, id => line_of(id, all_work[id]))
}

// A stray space isn't a change that the neighbors need a letter about.
pub fn work_of(lines: [WorkLine]) -> List<Work> {
  lines.map(line => Work { ..line.listed(), details: line.work.details.words().list().join(" ") })
}

// `listing` is none until a property has been chosen.
pub view WorkEditor(edit lines: List<WorkLine>, listing: Listing?) {
  var next_id = @lines.size

  fn add(work: Work) {
    @lines.push(line_of(@next_id, work))
    @next_id += 1
  }

  <section class="stack">
    <h2>"Proposed work"</h2>
    for index, line in @lines {
      <div class="work-line">
        <strong>{line.work.name}</strong>
        if listing is some(known) {
          <LevelBadge level={review.level_of(line.listed(), known, desk.register.kinds)}/>
        }
        <button
          type="button"
          class="ghost icon small"
          aria-label="Remove {line.work.name}"
          on.click={@lines.retain(other => other.id != line.id)}
        >
          <Icon name={icons.x}/>
        </button>
        <input
          aria-label="Details of {line.work.name}"
          placeholder="Details, as the neighbors will read them"
          value={edit @lines[index].work.details}
        />
      </div>
    }
    <div class="chips" role="group" aria-label="Add work">
      for id, kind in desk.register.kinds {
        <button
          type="button"
          class="small"
          aria-label="Add {kind.name}"
          on.click={add(Work { kind: id, name: kind.name, details: "" })}
        >
          <Icon name={icons.plus}/>{kind.name}
        </button>
      }
    </div>
  </section>
}
