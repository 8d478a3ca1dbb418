import fields
import unicode
import extra/data_table { DataTable, column }
import ../app { Layout }
import ../desk
import ../rules/parcels { Owner, OwnerId }
import ../rules/register { Register }
import ./form_dialog { FormDialog }

data OwnerRow { id: Int, name: Text, address: Text, parcels: Text }
OwnerRow is fields.Fields

fn owner_row(register: Register, id: OwnerId, owner: Owner) -> OwnerRow {
  owned = register.parcels.values().filter(it => it.owner == id).map(it => it.address)
  OwnerRow { id: Int(id), name: owner.name, address: owner.address, parcels: owned.join(", ") }
}

view OwnerList() at "/owners" in Layout {
  var is_adding = false
  var editing: OwnerId? = none
  live rows = desk.register.owners.map((id, owner) => owner_row(desk.register, id, owner))
  live columns = [
    column("name", "Owner"),
    column("address", "Mailing address", cell_class: "wrap"),
    column("parcels", "Parcels", cell_class: "wrap"),
  ]
  live table = data_table.table(@rows, row => "{row.id}", @columns, default_sort: "name")

  <title>"Owners"</title>
  <header>
    <hgroup>
      <h1>"Owners"</h1>
      <p>"Each owner gets one letter, however many of their parcels are in range."</p>
    </hgroup>
    <button class="primary" on.click={@is_adding = true}>"Add owner"</button>
  </header>
  <DataTable table={@table} label="Owners" empty="There are no owners yet.">
    view cell(row, field) {
      match field {
        "name" => <button class="link" on.click={@editing = OwnerId(row.id)}>{row.name}</button>
        else => "{@table.cell_text(row, field)}"
      }
    }
  </DataTable>
  if @is_adding { <OwnerDialog id={none} on.close={@is_adding = false}/> }
  if @editing is some(id) { <OwnerDialog id={id} on.close={@editing = none}/> }
}

fn save(id: OwnerId?, opened: Owner?, name: Str, address: Str) -> OwnerId? {
  owner = Owner { name: unicode.trim(name), address: unicode.trim(address) }
  await desk.change("Owner saved.", (edit register, _) => {
    if id is some(known) { register.refuse_if_changed(:owner(known, opened)) }
    register.save_owner(id, owner)
  })
}

fn remove(id: OwnerId) -> Bool {
  await desk.change("Owner removed.", (edit register, _) => register.remove_owner(id)) is not none
}

// With no id, it adds an owner. `on.close` is given the one that was saved, if any was.
pub view OwnerDialog(id: OwnerId?, on.close: OwnerId?) {
  var opened: Owner? = if id is some(known) { desk.register.owners.get(known) } else { none }
  var name: Text = @opened?.name else ""
  var address: Text = @opened?.address else ""
  live is_edited = @name != (@opened?.name else "") or @address != (@opened?.address else "")

  <FormDialog label="Owner's details" is_edited={@is_edited} on.close={on.close(none)}>
    <form
      on.submit={
        if await save(id, @opened, @name, @address) is some(saved_id) { on.close(saved_id) }
      }
    >
      <h2>"Owner's details"</h2>
      <label>"Name" <input value={edit @name}/></label>
      <label>"Address for letters" <input value={edit @address}/></label>
      <footer>
        if id is some(known) {
          <button
            type="button"
            class="ghost danger"
            on.click={if await remove(known) { on.close(none) }}
          >
            "Remove"
          </button>
        }
        <button type="button" on.click={on.close(none)}>"Cancel"</button>
        <button class="primary" disabled={@name.is_blank() or @address.is_blank()}>
          "Save owner"
        </button>
      </footer>
    </form>
  </FormDialog>
}
