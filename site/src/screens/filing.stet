// A new application, with what it will need worked out as it's typed.
import router
import ../app { Layout }
import ../desk
import ../map/district_map { DistrictMap }
import ../rules/cases { Case, Version }
import ../rules/neighbors
import ../rules/parcels { ParcelId }
import ./findings { Findings, NoticeArea }
import ./picker { Choice, Picker }
import ./wording
import ./work_editor { WorkEditor, WorkLine }

view NewApplication(parcel: Int? = none) at "/apply" in Layout {
  var chosen = parcel
  var applicant = ""
  var lines: List<WorkLine> = []
  live site = if @chosen is some(id) { desk.register.parcels.get(ParcelId(id)) } else { none }
  live owner = @site.map(it => desk.register.owner_of(it).name) else ""
  live work = work_editor.work_of(@lines)

  task guard_the_draft {
    run while not @lines.is_empty()

    await router.ask_before_leaving("Leave without filing this application?")
  }

  fn file() {
    (id, all_work) = (ParcelId(@chosen else return), copy @work)
    name: Text = if @applicant.is_blank() { @owner } else { @applicant.trim() }
    filed = await desk.change(
      "Application filed.",
      (edit register, today) => register.file(id, name, all_work, today),
    )
    router.replace("/cases/{Int(filed else return)}")
  }

  <title>"New application"</title>
  <header><h1>"New application"</h1></header>
  <div class="spread">
    <form class="stack" on.submit={await file()}>
      <Picker
        label="Property"
        choices={desk.register.parcels.map((id, it) => Choice { id: Int(id), label: it.address })}
        chosen={@chosen}
        on.choose={@chosen = value}
      />
      if @site is some(site) {
        <p class="muted">{wording.listing_summary(site.listing)}</p>
      }
      <label>
        "Applicant, if not the owner" <input placeholder={@owner} value={edit @applicant}/>
      </label>
      <WorkEditor lines={edit @lines} listing={@site?.listing}/>
      <footer>
        <button class="primary" disabled={@site is none or @lines.is_empty()}>
          "File application"
        </button>
        <a class="button ghost" href="/">"Cancel"</a>
      </footer>
    </form>
    if @site is not none and @chosen is some(id) {
      current = Version { date: desk.today, work: @work }
      <Preview case={Case { parcel: ParcelId(id), applicant: "", current }}/>
    } else {
      <DistrictMap
        register={desk.register}
        hint="Click the property"
        on.pick={@chosen = Int(value)}
      />
    }
  </div>
}

view Preview(case: Case) {
  live plan = desk.register.plan(case, desk.today)
  live in_range = neighbors.list(desk.register, case, @plan)

  <div class="stack">
    if case.current.work.is_empty() {
      <p class="alert">"Add some work to see its review, its notices and its hearing."</p>
    } else {
      <Findings case={case} plan={@plan} in_range={@in_range}/>
    }
    <NoticeArea case={case} plan={@plan} in_range={@in_range}/>
  </div>
}
