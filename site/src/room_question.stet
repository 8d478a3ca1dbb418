// Asking the clerk whether the text of an unreadable register may go, to make room for theirs.
import widgets/dialog

var is_asking = false
var may_delete = false

pub fn ask_to_delete() -> Bool {
  @is_asking = true
  @may_delete = false
  on_exit(() => { @is_asking = false })
  await until not @is_asking
  @may_delete
}

fn answer(may_delete: Bool) {
  @may_delete = may_delete
  @is_asking = false
}

pub view RoomQuestion(on.download) {
  if @is_asking {
    <dialog.AlertDialog aria-label="Delete the unreadable register?" on.close={answer(false)}>
      <form on.submit={answer(true)}>
        <h2>"Delete the unreadable register?"</h2>
        <p>
          "This browser has no room for both your register and the text that couldn't be read. "
          "Saving will delete that text for good, so download it first if you want to keep it."
        </p>
        <footer>
          <button type="button" on.click={on.download()}>"Download the text"</button>
          <button type="button" on.click={answer(false)}>"Cancel"</button>
          <button class="danger">"Delete the text and save"</button>
        </footer>
      </form>
    </dialog.AlertDialog>
  }
}
