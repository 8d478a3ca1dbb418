// The district's name and streets, backups, and starting afresh.
import browser
import icons { Icon }
import json
import uploads
import widgets/dialog
import widgets/toasts
import ../app { Layout }
import ../desk
import ../rules/edges { Edge }
import ../rules/register { Register, Street }
import ../sample/sample

type Name = Text where not it.is_blank(), "Enter a name."

fn rename(name: Name) {
  _ = await desk.change("District renamed.", (edit register, _) => {
    register.district.name = name.trim()
  })
}

fn add_street(name: Name, line: Edge) -> Bool {
  street = Street { name: name.trim(), line }
  added =
    await desk.change("Street added.", (edit register, _) => register.district.streets.push(street))

  added is not none
}

fn remove_street(street: Street) {
  _ = await desk.change(
    "Street removed.",
    (edit register, _) => register.district.streets.retain(it => it != street),
  )
}

action replace_with(next: Register, question: Text) {
  skip if running

  detail =
    "This replaces everything in the register. Download a backup first if you want to keep it."
  if await dialog.confirm(question, detail: detail, accept: "Replace", is_destructive: true) {
    _ = await desk.change("Register replaced.", (edit register, _) => { register = copy next })
  }
}

view Setup() at "/setup" in Layout {
  <title>"Setup"</title>
  <header><h1>"Setup"</h1></header>
  <div class="spread">
    <div class="sections">
      <form key={desk.register.district.name} on.submit={await rename(form)}>
        <h2>"District"</h2>
        <div class="field-row">
          <label>"Name on letters" <input name="name" value={desk.register.district.name}/></label>
          <button>"Rename"</button>
        </div>
      </form>
      <Backups/>
      <section class="stack">
        <h2>"Start afresh"</h2>
        <div class="row">
          <button on.click={replace_with(sample.blank(), "Start a blank register?")}>
            "Start a blank register"
          </button>
          <button on.click={replace_with(sample.alder_mills(desk.today), "Load the sample?")}>
            "Load the sample"
          </button>
        </div>
      </section>
    </div>
    <Streets/>
  </div>
}

fn back_up() {
  Files.download(File([json.encode(desk.register)], "register-{desk.today}.json"))
}

action restore(file: File) {
  skip if running

  text = await Files.read_text(file)
  match json.try_decode<Register>(text else "") {
    some(restored) => replace_with(restored, "Restore this backup?")
    none => toasts.show("That file isn't a sound backup. Nothing has changed.", kind: :error)
  }
}

view Backups() {
  <section class="stack">
    <h2>"Backups"</h2>
    <p class="muted">"The register is kept only in this browser, so download a backup often."</p>
    <div class="row">
      <button class="primary" on.click={back_up()}>"Download a backup"</button>
      <uploads.FileButton accept=".json" on.files={for file in value { restore(file) }}>
        "Restore a backup"
      </uploads.FileButton>
    </div>
    if desk.has_unreadable_text {
      <p class="muted">"This browser still has the text of a register that couldn't be read."</p>
      <div class="row">
        <button on.click={desk.download_unreadable_text()}>
          "Download the unreadable register"
        </button>
      </div>
    }
  </section>
}

view Streets() {
  <section class="stack">
    <h2>"Streets"</h2>
    <p class="muted">
      "Streets only help you read the map. Their ends are in feet east and south of its origin."
    </p>
    <ul class="list">
      for index, street in desk.register.district.streets key index {
        (from, to) = (street.line.from, street.line.to)
        <li>
          <div>{street.name}<small>"From {from.x}, {from.y} to {to.x}, {to.y}"</small></div>
          <button
            class="ghost icon small"
            aria-label="Remove {street.name}"
            on.click={await remove_street(street)}
          >
            <Icon name={icons.x}/>
          </button>
        </li>
      }
    </ul>
    <form on.submit={if await add_street(form) { form.reset() }}>
      <label>"Street name" <input name="name"/></label>
      <div class="field-row">
        <label>"Start, east" <input name="line.from.x" inputmode="numeric"/></label>
        <label>"Start, south" <input name="line.from.y" inputmode="numeric"/></label>
        <label>"End, east" <input name="line.to.x" inputmode="numeric"/></label>
        <label>"End, south" <input name="line.to.y" inputmode="numeric"/></label>
      </div>
      <footer><button>"Add street"</button></footer>
    </form>
  </section>
}
