// Closing a case, and opening it again.
import ../desk
import ../rules/cases { Case, CaseId, Outcome }
import ./form_dialog { FormDialog }

pub fn reopen(id: CaseId) {
  _ = await desk.change("Case reopened.", (edit register, today) => register.reopen(id, today))
}

fn decide(id: CaseId, opened: Case, outcome: Outcome, note: Str) -> Bool {
  decided = await desk.change("Case closed.", (edit register, today) => {
    register.refuse_if_changed(:case(id, opened))
    register.decide(id, outcome, note, today)
  })

  decided is not none
}

// A button that asks for one of `outcomes` and a note, and then closes the case.
pub view DecisionButton(id: CaseId, case: Case, label: Str, outcomes: List<Outcome>, ...button) {
  var is_open = false

  <button on.click={@is_open = true} ...>{label}</button>
  if @is_open {
    <DecisionDialog
      id={id}
      case={case}
      label={label}
      outcomes={outcomes}
      on.close={@is_open = false}
    />
  }
}

view DecisionDialog(id: CaseId, case: Case, label: Str, outcomes: List<Outcome>, on.close) {
  var opened = case
  var outcome = outcomes[0]
  var note = ""

  <FormDialog label={label} is_edited={not @note.is_blank()} on.close={on.close()}>
    <form on.submit={if await decide(id, @opened, @outcome, @note.trim()) { on.close() }}>
      <h2>{label}</h2>
      if outcomes.size > 1 {
        <label>
          "Outcome"
          <select value={edit @outcome}>
            for choice in outcomes { <option value={choice.name}>{choice.label}</option> }
          </select>
        </label>
      }
      <label>"Conditions or reasons" <textarea value={edit @note}></textarea></label>
      <footer>
        <button type="button" on.click={on.close()}>"Cancel"</button>
        <button class="primary">"Close the case"</button>
      </footer>
    </form>
  </FormDialog>
}
