import fields
import router
import extra/data_table { DataTable, FilterOption, column }
import ../app { Layout }
import ../desk
import ../map/district_map { DistrictMap }
import ../rules/parcels { Parcel, ParcelId }
import ../rules/register { Register }
import ../rules/review { Significance }
import ./wording

data ParcelRow {
  id: Int,
  address: Text,
  description: Text,
  owner: Text,
  significance: Significance,
  protected: Text,
}

ParcelRow is fields.Fields

fn parcel_row(register: Register, id: ParcelId, parcel: Parcel) -> ParcelRow {
  ParcelRow {
    id: Int(id),
    address: parcel.address,
    description: parcel.description,
    owner: register.owner_of(parcel).name,
    significance: parcel.listing.significance,
    protected: wording.protected_elements(parcel.listing),
  }
}

view ParcelList() at "/parcels" in Layout {
  live rows = desk.register.parcels.map((id, parcel) => parcel_row(desk.register, id, parcel))
  live options = Significance.all.map(it => FilterOption { value: it.name, label: it.label })
  live columns = [
    column("address", "Address"),
    column("description", "Description", cell_class: "wrap"),
    column("owner", "Owner"),
    column("significance", "Significance", options: @options),
    column("protected", "Protected", cell_class: "wrap"),
  ]
  live table = data_table.table(@rows, row => "{row.id}", @columns, default_sort: "address")

  <title>"Parcels"</title>
  <header>
    <h1>"Parcels"</h1>
    <a class="button primary" href="/parcels/new">"Add parcel"</a>
  </header>
  <div class="overview">
    <DistrictMap
      register={desk.register}
      hint="Click a parcel to edit it"
      on.pick={router.push("/parcels/{Int(value)}")}
    />
  </div>
  <DataTable table={@table} label="Parcels" empty="There are no parcels yet.">
    view cell(row, field) {
      match field {
        "address" => <a class="row-link" href="/parcels/{row.id}">{row.address}</a>
        "significance" => "{row.significance.label}"
        else => "{@table.cell_text(row, field)}"
      }
    }
  </DataTable>
}
