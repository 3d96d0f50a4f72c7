// The patrol log, as a table.
import calls
import locale
import extra/data_table { DataTable, Query }
import ../../src/log { Line, Status }
import ./field_kit
import ./layout { FieldPage }
import ./parts { StatusBadge, clock_time, status_label }
import ./spoor { Track }
import ./unsent_list { UnsentList }

view LogScreen() at "/log" in FieldPage {
  live is_warden = field_kit.fetched?.kit.me.role == :warden

  // This isn't kept in the address, where a water hole's name would reach the browser's history.
  var query = Query {}
  live latest = Server.log.lines(@query)
  live found = calls.keep_previous(@latest)
  live columns = columns_for(@is_warden)
  live table = data_table.table(
    @found.value?.rows,
    line => line.id,
    @columns,
    @query,
    default_sort: "-day",
    server_total: @found.value?.total else 0,
    is_loading: @latest is none,
    on.query: @query = value,
  )

  <title>"Patrol log"</title>
  <main class="flow">
    <header>
      <hgroup>
        <h1>"Patrol log"</h1>
        <p>
          if @is_warden {
            "Every ranger's sightings, with their exact water holes."
          } else {
            "Your sightings. Only you and the wardens can see this."
          }
        </p>
      </hgroup>
      <a class="button primary" href="/log/new">"Log a sighting"</a>
    </header>
    <UnsentList/>
    if @latest.failure is some(failure) and failure.kind is :unreachable {
      <p class="empty">"Sightings that have been sent can only be shown with a signal."</p>
    } else {
      if @latest.failure is some(failure) { <p class="alert danger">{failure.message}</p> }
      <DataTable table={@table} label="Sightings" empty="Nothing has been logged yet.">
        view cell(line, field) {
          match field {
            "species" => <a class="row-link with-icon" href="/log/{line.id}">
              <span class="spoor-{line.spoor.name} with-icon"><Track spoor={line.spoor}/></span>
              {line.species}
            </a>
            "day" => "{locale.date(line.day)}, {clock_time(line.time)}"
            "status" => <StatusBadge status={line.status}/>
            else => "{@table.cell_text(line, field)}"
          }
        }
      </DataTable>
    }
  </main>
}

fn columns_for(is_warden: Bool) -> List<data_table.Column> {
  statuses =
    Status.all.map(it => data_table.FilterOption { value: it.name, label: status_label(it) })
  [
    data_table.column("species", "Species"),
    data_table.column("animals", "Count"),
    data_table.column("hole", "Water hole"),
    data_table.column("day", "Seen"),
    data_table.column("ranger", "Ranger", hidden: not is_warden),
    data_table.column("status", "Status", options: statuses, cell_class: "card-top"),
    data_table.column("published_as", "Published as", sortable: false),
  ]
}
