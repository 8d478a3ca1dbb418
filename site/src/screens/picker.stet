import locale
import text_search
import widgets/combobox

pub data Choice { id: Int, label: Text }

// Picks one record by typing. `on.choose` gets none as soon as the text stops naming one.
pub view Picker(label: Str, choices: List<Choice>, chosen: Int?, on.choose: Int?) {
  var typed = ""
  live text = choices.first_where(it => chosen == it.id)?.label else @typed

  fn pick(choice: Choice) {
    @typed = ""
    on.choose(choice.id)
  }

  <label>
    {label}
    <combobox.Combobox
      aria-label={label}
      placeholder="Type to search"
      mode={:auto_highlight}
      text={@text}
      options={offered(choices, chosen, @typed)}
      on.input={
        @typed = value
        on.choose(none)
      }
      on.pick={pick(value)}
    >
      view row(choice) { "{choice.label}" }
    </combobox.Combobox>
  </label>
}

// Enter picks the first of these, so that's the choice that has been made, if there is one.
fn offered(choices: [Choice], chosen: Int?, typed: Str) -> List<Choice> {
  var found = choices.filter(it => chosen is not none or text_search.contains(it.label, typed))
  locale.sort_by(edit found, it => it.label)
  found.sort_by(it => chosen != it.id)
  found.truncate(100)
  found
}
