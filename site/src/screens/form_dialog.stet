import router
import widgets/dialog

// A dialog round a form. Once that's been edited, Escape, a click outside, Back and a reload all
// ask first. The form's own Cancel button needn't.
pub view FormDialog(label: Str, is_edited: Bool, children: view(), on.close) {
  task guard_the_draft {
    run while is_edited

    await router.ask_before_leaving("Leave without saving your changes?")
  }

  action dismiss() {
    skip if running

    question = "Discard your changes?"
    if not is_edited or await dialog.confirm(question, accept: "Discard", decline: "Keep editing") {
      await on.close()
    }
  }

  <dialog.Dialog aria-label={label} on.close={dismiss()}>children()</dialog.Dialog>
}
