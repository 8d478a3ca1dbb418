import calls { CallError }
import icons { Icon }
import router
import widgets/dialog
import widgets/toasts
import ./desk
import ./room_question { RoomQuestion }
import ./rules/register
import ./sample/sample
import ./screens/amending
import ./screens/calendar
import ./screens/case_file
import ./screens/docket
import ./screens/filing
import ./screens/letters
import ./screens/owner_list
import ./screens/parcel_form
import ./screens/parcel_list
import ./screens/rulebook
import ./screens/setup

// No screen books a case except on terms that it has shown the clerk.
claim never uses register.Register.book except [register.Offer.accept, sample.alder_mills]

pub view Layout(children: view()) {
  <div class="shell">
    <header>
      <a class="brand" href="/"><Icon name={icons.landmark}/>{desk.register.district.name}</a>
      <Sections/>
      <div class="row">
        <button
          class="ghost icon"
          aria-label="Undo"
          title="Undo"
          disabled={not desk.can_undo}
          on.click={await desk.undo_change()}
        >
          <Icon name={icons.undo_2}/>
        </button>
        <button
          class="ghost icon"
          aria-label="Redo"
          title="Redo"
          disabled={not desk.can_redo}
          on.click={await desk.redo_change()}
        >
          <Icon name={icons.redo_2}/>
        </button>
        <a class="button ghost icon" href="/setup" aria-label="Setup" title="Setup">
          <Icon name={icons.settings}/>
        </a>
      </div>
    </header>
    <main class="flow">
      if desk.is_unreadable {
        <p class="alert danger" role="alert">
          "The saved register couldn't be read, so this is the sample. "
          "Setup offers “Download the unreadable register”, and can restore a backup."
        </p>
      }
      children()
    </main>
    <toasts.ToastList/>
    <dialog.ConfirmDialog/>
    <RoomQuestion on.download={desk.download_unreadable_text()}/>
  </div>
}

view Sections() {
  live here: Text = router.segments().first() else "cases"

  <nav>
    <a href="/" aria-current={if @here is "cases" | "apply" { "page" }}>
      <Icon name={icons.folder_open}/>"Cases"
    </a>
    <a href="/hearings" aria-current={if @here == "hearings" { "page" }}>
      <Icon name={icons.gavel}/>"Hearings"
    </a>
    <a href="/parcels" aria-current={if @here == "parcels" { "page" }}>
      <Icon name={icons.map}/>"Parcels"
    </a>
    <a href="/owners" aria-current={if @here == "owners" { "page" }}>
      <Icon name={icons.users}/>"Owners"
    </a>
    <a href="/rules" aria-current={if @here == "rules" { "page" }}>
      <Icon name={icons.scale}/>"Rules"
    </a>
  </nav>
}

view NotFound(error: CallError) at else in Layout {
  <title>"Not found"</title>
  <h1>{error.message}</h1>
  <p><a href="/">"Back to the cases"</a></p>
}

pub view Missing(what: Str) {
  <title>"Not found"</title>
  <h1>"There's no such {what}"</h1>
  <p><a href="/">"Back to the cases"</a></p>
}
