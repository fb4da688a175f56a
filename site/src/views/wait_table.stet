// Each visitor's wait in each line.
import browser
import icons { Icon }
import extra/data_table { DataTable }
import ../rules/estimates
import ../rules/office { Office }
import ../wait_rows
import ../wording { duration, marked }

pub view WaitTable(office: Office, start_of_day: Int, file_name: Str) {
  live rows = wait_rows.of(office, start_of_day)
  live columns = [
    data_table.column("visitor", "Visitor", numeric: true),
    data_table.column("line", "Line", filter: true),
    data_table.column("joined", "Joined"),
    data_table.column("waited", "Waited", numeric: true, searchable: false),
    data_table.column("certainty", "Wait is", filter: true),
    data_table.column("service", "At the window", numeric: true, searchable: false),
    data_table.column("trip", "Trip", filter: true),
    data_table.column("outcome", "Outcome", filter: true),
    data_table.column("priority", "Priority", filter: true),
  ]
  live table = data_table.table(@rows, row => row.id, @columns)

  <section class="stack">
    <header class="section-heading">
      <hgroup>
        <h2>"Every wait"</h2>
        <p>
          "Visitors are numbered as they come in, and taken to be served in turn unless a call was tapped as out of turn. A wait is an estimate if someone unidentified left the line during it."
          if estimates.marks_routes(office) { " Who went where after that is a guess too." }
          if estimates.marks_priority(office) {
            " If that line held people both with priority and without, every wait at any line is an estimate, until the office is next empty."
          }
        </p>
      </hgroup>
      <button
        disabled={@rows.is_empty()}
        on.click={Files.download(File([wait_rows.to_csv(@rows)], "{file_name} waits.csv"))}
      >
        <Icon name={icons.download}/>"Download all as CSV"
      </button>
    </header>
    <DataTable table={@table} label="Waits" empty="Nobody has joined a line yet.">
      view cell(row, field) {
        is_estimate = row.certainty == wait_rows.estimate
        match field {
          "visitor" => <span><span class="narrow-only">"Visitor "</span>{row.visitor}</span>
          "waited" => "{marked(duration(row.waited), is_estimate)}"
          "certainty" => <span class.badge={is_estimate} class.warning={is_estimate}>
            {row.certainty}
          </span>
          "service" => if row.service is some(seconds) { "{duration(seconds)}" } else { "–" }
          else => "{@table.cell_text(row, field)}"
        }
      }
    </DataTable>
  </section>
}
