import icons { Icon }
import router
import ../app { Layout, Missing }
import ../desk
import ../map/outline_editor { OutlineEditor }
import ../rules/parcels { OwnerId, Parcel, ParcelId }
import ../rules/edges { Point }
import ../rules/outlines { Outline }
import ../rules/review { Element, Feature, Listing, Significance }
import ./owner_list { OwnerDialog }
import ./picker { Choice, Picker }

// A parcel that may not be finished yet.
data Draft {
  address: Text = "",
  description: Text = "",
  owner: Int? = none,
  listing: Listing = Listing { significance: :contributing, features: [] },
  corners: List<Point> = [],
}

fn draft_of(parcel: Parcel) -> Draft {
  Parcel { address, description, owner, listing, outline } = parcel
  Draft { address, description, owner: Int(owner), listing, corners: outline }
}

fn Draft.finished(self) -> Parcel? {
  if @address.is_blank() or not outlines.is_simple(@corners) { return none }
  Parcel {
    address: @address.trim(),
    description: @description.trim(),
    owner: OwnerId(try @owner),
    listing: @listing,
    outline: try Outline.of(@corners),
  }
}

fn save(id: ParcelId?, parcel: Parcel) {
  saved = await desk.change("Parcel saved.", (edit register, _) => register.save_parcel(id, parcel))
  if saved is not none { router.replace("/parcels") }
}

fn remove(id: ParcelId) {
  removed = await desk.change("Parcel removed.", (edit register, _) => register.remove_parcel(id))
  if removed is not none { router.replace("/parcels") }
}

view NewParcel() at "/parcels/new" in Layout {
  <ParcelForm id={none} title="New parcel" saved={Draft {}}/>
}

view EditParcel(id: Int) at "/parcels/{id}" in Layout {
  if desk.register.parcels.get(ParcelId(id)) is some(parcel) {
    <ParcelForm id={ParcelId(id)} title={parcel.address} saved={draft_of(parcel)}/>
  } else {
    <Missing what="parcel"/>
  }
}

view ParcelForm(id: ParcelId?, title: Str, saved: Draft) {
  var draft = saved

  // Otherwise Save would quietly reverse an Undo, or a change made in another tab.
  task follow_the_register {
    restart on saved

    @draft = saved
  }

  task guard_the_draft {
    run while @draft != saved

    await router.ask_before_leaving("Leave without saving this parcel?")
  }

  <title>{title}</title>
  <header>
    <hgroup>
      <h1>{title}</h1>
      <p>"A parcel needs an address, an owner and an outline."</p>
    </hgroup>
    <div class="row">
      if id is some(known) {
        <button class="ghost danger" on.click={await remove(known)}>"Remove parcel"</button>
      }
      <a class="button" href="/parcels">"Cancel"</a>
      <button class="primary" form="outline" disabled={@draft.finished() is none}>
        "Save parcel"
      </button>
    </div>
  </header>
  <div class="spread">
    <div class="stack">
      <label>"Address" <input placeholder="14 Elm Street" value={edit @draft.address}/></label>
      <OwnerField owner={edit @draft.owner}/>
      <label>"Description (optional)" <input value={edit @draft.description}/></label>
      <ListingFields listing={edit @draft.listing}/>
    </div>
    // A form isn't sent while one of its corners has text that isn't a coordinate.
    <form id="outline" on.submit={await save(id, @draft.finished() else return)}>
      <OutlineEditor register={desk.register} parcel={id} corners={edit @draft.corners}/>
    </form>
  </div>
}

view OwnerField(edit owner: Int?) {
  var is_adding = false

  fn close(added: OwnerId?) {
    @is_adding = false
    if added is some(id) { @owner = Int(id) }
  }

  choices =
    desk.register.owners.map((id, it) => Choice { id: Int(id), label: "{it.name}, {it.address}" })

  <div class="field-row">
    <Picker label="Owner" choices={choices} chosen={@owner} on.choose={@owner = value}/>
    <button on.click={@is_adding = true}>"New owner"</button>
  </div>
  if @is_adding { <OwnerDialog id={none} on.close={close(value)}/> }
}

view ListingFields(edit listing: Listing) {
  <label>
    "Significance"
    <select value={edit @listing.significance}>
      for choice in Significance.all { <option value={choice.name}>{choice.label}</option> }
    </select>
  </label>
  <h2>"Protected features"</h2>
  for index, feature in @listing.features key feature.element {
    name = feature.element.label
    <div class="field-row">
      <label>
        {name} <input
          placeholder="What's special about it"
          value={edit @listing.features[index].description}
        />
      </label>
      <button
        class="ghost icon"
        aria-label="Stop protecting {name}"
        on.click={@listing.features.retain(it => it.element != feature.element)}
      >
        <Icon name={icons.x}/>
      </button>
    </div>
  }
  <div class="chips">
    for element in Element.all if not @listing.features.any(it => it.element == element) {
      <button
        class="small"
        aria-label="Protect {element.label}"
        on.click={@listing.features.push(Feature { element, description: "" })}
      >
        <Icon name={icons.plus}/>{element.label}
      </button>
    }
  </div>
}
