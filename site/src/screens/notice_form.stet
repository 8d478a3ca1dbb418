// The notice distance and period for each level that has a hearing.
import ../desk
import ../rules/edges { Feet }
import ../rules/notices { Days, NoticeRule, NoticeRules }
import ../rules/review { Level }
import ./badges { LevelBadge }

data Entry { feet: Feet?, days: Days? }

fn Entry.rule(self) -> NoticeRule? { NoticeRule { feet: try @feet, days: try @days } }

fn entered_rules(for_hearing: Entry, for_full: Entry) -> NoticeRules? {
  (hearing, full) = (try for_hearing.rule(), try for_full.rule())
  if full.feet < hearing.feet or full.days < hearing.days { return none }
  NoticeRules { hearing, full }
}

fn save(rules: NoticeRules) {
  _ = await desk.change("Notice rules saved.", (edit register, _) => {
    register.notice_rules = rules
  })
}

pub view NoticeForm(saved: NoticeRules) {
  var hearing = Entry { feet: saved.hearing.feet, days: saved.hearing.days }
  var full = Entry { feet: saved.full.feet, days: saved.full.days }
  live rules = entered_rules(@hearing, @full)

  <section>
    <hgroup>
      <h2>"Notice"</h2>
      <p>
        "Distance runs between parcel edges. The period counts neither the day of mailing nor the day of the hearing."
      </p>
    </hgroup>
    <form on.submit={await save(@rules else return)}>
      <RuleFields level={:hearing} entry={edit @hearing}/>
      <RuleFields level={:full} entry={edit @full}/>
      if @rules is none and @hearing.rule() is not none and @full.rule() is not none {
        <p class="alert danger" role="alert">
          "The full committee's notice can't be nearer or shorter than a public hearing's."
        </p>
      }
      <footer><button disabled={@rules == saved}>"Save notice rules"</button></footer>
    </form>
  </section>
}

view RuleFields(level: Level, edit entry: Entry) {
  <div class="row">
    <span class="heading"><LevelBadge level={level}/></span>
    <span class="row">
      "Owners within"
      <input aria-label="{level.label} feet" inputmode="numeric" required value={edit @entry.feet}/>
      "feet"
    </span>
    <span class="row">
      "get"
      <input aria-label="{level.label} days" inputmode="numeric" required value={edit @entry.days}/>
      "days' notice."
    </span>
  </div>
}
