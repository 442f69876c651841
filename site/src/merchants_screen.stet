// The merchants that bookkeepers have named.
import fields
import icons { Icon }
import extra/data_table { DataTable }
import widgets/menus
import ../../src/merchants { Listed }
import ./merchant_dialogs { ChangeDialog, NamingDialog, RemovalDialog }
import ./shell { Shell }

data Row { id: Text, name: Text, beginnings: Text }

Row is fields.Fields

view MerchantsScreen() at "/merchants" in Shell {
  live merchants = await Server.merchants.list()
  var is_adding = false

  // These dialogs are outside the table, so that one stays open if its row moves to another page.
  var changing_id: Text? = none
  var removing_id: Text? = none

  live columns = [
    data_table.column("name", "Name", cell_class: "wrap"),
    data_table.column("beginnings", "Beginnings", sortable: false, cell_class: "wrap"),
    data_table.actions_column("Changes"),
  ]

  live rows =
    @merchants.map(it => Row { id: it.id, name: it.naming.name, beginnings: it.naming.beginnings })
  live table = data_table.table(@rows, row => row.id, @columns)

  <title>"Merchants"</title>
  <main class="flow">
    <header>
      <hgroup>
        <h1>"Merchants"</h1>
        <p>"Say how a merchant's texts begin, and each person gets one question about it."</p>
      </hgroup>
      <button class="primary" on.click={@is_adding = true}>
        <Icon name={icons.plus}/>"Name a merchant"
      </button>
    </header>
    <DataTable table={@table} label="Merchants" empty="No merchants have been named yet.">
      view cell(row, field) {
        match field {
          "name" => <span class="merchant">{row.name}</span>
          "beginnings" => {
            <div class="row beginnings">
              for beginning in row.beginnings.lines() { <span class="badge">{beginning}</span> }
            </div>
          }
          else => {
            <menus.Menu class="ghost icon small" aria-label="Change {row.name}">
              view label() { <Icon name={icons.ellipsis}/> }
              <menus.MenuItem on.click={@changing_id = row.id}>"Change…"</menus.MenuItem>
              <menus.MenuItem on.click={@removing_id = row.id}>"Remove…"</menus.MenuItem>
            </menus.Menu>
          }
        }
      }
    </DataTable>
    if @is_adding { <NamingDialog on.close={@is_adding = false}/> }
    if @merchants.first_where(it => it.id == @changing_id) is some(listed) {
      <ChangeDialog listed={listed} on.close={@changing_id = none}/>
    }
    if @merchants.first_where(it => it.id == @removing_id) is some(listed) {
      <RemovalDialog listed={listed} on.close={@removing_id = none}/>
    }
  </main>
}
