// Every verdict that's been logged.
import fields
import locale
import time
import extra/data_table { DataTable, FilterOption }
import ./app { Layout }
import ./shop
import ./state_badge { StateBadge }
import ./ticket { State, Ticket }
import ./verdict_card { tone }
import ./words { deviation, stamp }

pub data Entry {
  number: Int,
  day: time.Date,
  job: Text,
  dimension: Text,
  size: Text,
  verdict: Text,
  state: Text,
  spare: Text,
}

pub Entry is fields.Fields

fn entry(ticket: Ticket) -> Entry {
  case = ticket.case
  Entry {
    number: ticket.number,
    day: ticket.day,
    job: ticket.job,
    dimension: case.dimension.label,
    size: "{case.size} µm, {deviation(case.size, case.drawing.limits(case.dimension))}",
    verdict: stamp(ticket.verdict),
    state: shop.workshop.state(ticket).label,
    spare: if ticket.verdict is :pair(spare) { spare.tag } else { "" },
  }
}

const states: List<FilterOption> =
  State.all.map(state => FilterOption { value: state.label, label: state.label })

view LogScreen() at "/log" in Layout {
  live columns = [
    data_table.column("number", "Ticket"),
    data_table.column("verdict", "Verdict", filter: true),
    data_table.column("state", "State", options: states),
    data_table.column("job", "Job"),
    data_table.column("dimension", "Dimension", filter: true),
    data_table.column("size", "Measured", sortable: false),
    data_table.column("spare", "Spare"),
    data_table.column("day", "Date"),
  ]
  live table = data_table.table(shop.tickets.reversed().map(entry), row => "{row.number}", @columns)
  live staffs = shop.tickets.filter(ticket => shop.workshop.state(ticket) != :replaced)
  live saved = @staffs.count(ticket => ticket.verdict != :scrap)

  <title>"Log · Rework, Pair or Scrap"</title>
  <main class="flow">
    <header>
      <hgroup>
        <h1>"Log"</h1>
        if shop.tickets.is_empty() {
          <p>
            "Nothing has been logged yet. Each "
            <a href="/">"interview"</a>
            " ends in a ticket, which is kept here."
          </p>
        } else {
          <p>
            "{@saved} of {@staffs.size.with_noun("staff", "staffs")} kept out of the scrap bin."
          </p>
        }
      </hgroup>
    </header>
    if not shop.tickets.is_empty() {
      <div class="sheet">
        <DataTable table={@table} label="Tickets">
          view cell(row, field) {
            match field {
              "number" => <a class="row-link" href="/log/{row.number}">"No. {row.number}"</a>
              "verdict" => {
                ticket = shop.ticket(row.number) else return
                <span class="tag {tone(ticket.verdict)}">{row.verdict}</span>
              }
              "state" => {
                ticket = shop.ticket(row.number) else return
                <StateBadge state={shop.workshop.state(ticket)}/>
              }
              "day" => "{locale.date(row.day)}"
              else => "{@table.cell_text(row, field)}"
            }
          }
        </DataTable>
      </div>
    }
  </main>
}
