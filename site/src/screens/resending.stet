// Sending one owner's letter again, after it has come back from the post office.
import widgets/dialog
import widgets/toasts
import ../desk
import ../rules/cases { CaseId }
import ../rules/parcels { OwnerId }
import ../rules/register { LetterOffer }

// The question isn't drawn by the notice list, which goes if another tab closes the case.
pub action send_again(id: CaseId, owner: OwnerId) {
  skip if running

  shown = desk.register.replacement(id, owner, desk.today) catch refusal {
    toasts.show(refusal.message, kind: :error)
    return
  }

  letter = shown.letters[0]
  offer = LetterOffer { id, case: desk.register.cases[id], letter }
  question = "Send again to {letter.name}?"
  detail =
    "It goes to {letter.address}. It's recorded as mailed today, and replaces their last letter."
  if not await dialog.confirm(question, detail: detail, accept: "Record the letter") { return }

  _ = await desk.change(
    "Sent again to {letter.name}.",
    (edit register, today) => offer.accept(edit register, today),
  )
}
