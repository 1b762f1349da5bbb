// The spares that a staff can be paired with.
import fields
import icons { Icon }
import extra/data_table { DataTable }
import widgets/dialog
import ./app { Layout }
import ./case { Spare }
import ./rejection_toast { show_rejection_briefly }
import ./samples { is_sample }
import ./shop
import ./spare_dialog { SpareDialog }
import ./words { capitalized, deviation }

pub data Row { id: Int, tag: Text, part: Text, status: Text }
pub Row is fields.Fields

fn row_for(spare: Spare, is_free: Bool) -> Row {
  status = if is_free { "Free" } else { "Promised" }
  Row { id: spare.id, tag: spare.tag, part: capitalized(spare.part.label), status }
}

view DrawerScreen() at "/spares" in Layout {
  var is_adding = false
  var correcting: Spare? = none

  live columns = [
    data_table.column("tag", "Tag"),
    data_table.column("part", "Part", filter: true),
    data_table.column("sizes", "Sizes", sortable: false, cell_class: "wrap", has_data: false),
    data_table.column("status", "Status", filter: true),
    data_table.actions_column("Actions", width: 128),
  ]
  live rows = shop.spares.map(spare => row_for(spare, shop.free_spares.has(spare)))
  live table = data_table.table(@rows, row => "{row.id}", @columns, default_sort: "tag")

  <title>"Spares · Rework, Pair or Scrap"</title>
  <main class="flow">
    <header>
      <hgroup>
        <h1>"Drawer of spares"</h1>
        <p>
          "{shop.spares.size.with_noun("spare", "spares")} to pair with, {shop.free_spares.size} free."
        </p>
      </hgroup>
      <button class="primary" on.click={@is_adding = true}>
        <Icon name={icons.plus}/>"Add a spare"
      </button>
    </header>
    if shop.free_spares.any(is_sample) {
      <p class="row muted">
        "The drawer starts with made-up spares, so that there's something to try."
        <button class="small" on.click={clear_samples()}>"Remove the samples"</button>
      </p>
    }
    <div class="sheet">
      <DataTable
        table={@table}
        label="Spares"
        empty="The drawer is empty, so nothing can be paired."
      >
        view cell(row, field) {
          spare = shop.spare(row.id) else return
          match field {
            "sizes" => <Sizes spare={spare}/>
            "status" => <Status spare={spare}/>
            "actions" => {
              <button
                class="ghost small"
                aria-label="Correct {spare.tag}"
                on.click={@correcting = spare}
              >
                "Correct"
              </button>
              if row.status == "Free" { <RemoveButton spare={spare}/> }
            }
            else => "{@table.cell_text(row, field)}"
          }
        }
      </DataTable>
    </div>
    if @is_adding { <SpareDialog on.close={@is_adding = false}/> }
    if @correcting is some(spare) {
      <SpareDialog key={spare.id} correcting={spare} on.close={@correcting = none}/>
    }
  </main>
}

view Sizes(spare: Spare) {
  for dimension in spare.part.dimensions() {
    <div>
      "{dimension.label} "
      if spare.sizes.get(dimension) is some(size) {
        <strong>"{size} µm "</strong>
        if not shop.drawing.limits(dimension).has(size) {
          <span class="muted">{deviation(size, shop.drawing.limits(dimension))}</span>
        }
      } else {
        <span class="muted">"not measured"</span>
      }
    </div>
  }
}

view Status(spare: Spare) {
  if shop.workshop.ticket_holding(spare.id) is some(ticket) {
    <a class="tag pair" href="/log/{ticket.number}">"Promised to ticket {ticket.number}"</a>
  } else {
    "Free"
  }
}

action remove(spare: Spare) {
  skip if running

  if await dialog.confirm(
    "Remove {spare.tag} from the drawer?",
    accept: "Remove it",
    is_destructive: true,
  ) {
    shop.remove_spare(spare.id) catch rejection { show_rejection_briefly(rejection) }
  }
}

action clear_samples() {
  skip if running

  if await dialog.confirm(
    "Remove the sample spares?",
    detail: "Your own spares stay, and so does any that's promised.",
    accept: "Remove them",
    is_destructive: true,
  ) {
    shop.remove_samples() catch rejection { show_rejection_briefly(rejection) }
  }
}

view RemoveButton(spare: Spare) {
  <button class="ghost icon small" aria-label="Remove {spare.tag}" on.click={remove(spare)}>
    <Icon name={icons.trash_2}/>
  </button>
}
