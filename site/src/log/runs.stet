// The log of machinery and blasts.
import fields
import icons { Icon }
import extra/data_table { DataTable, column }
import ../desk
import ../form_dialog { AddButton, EditButton }
import ../rules/clock
import ../rules/records { RunId }
import ./clock_form { ClockForm }
import ./run_form { RunForm }

pub data RunRow {
  id: Int,
  activity: Text,
  start: Text,
  when: Text,
  minutes: Int,
  reports: Int,
  note: Text,
}

pub RunRow is fields.Fields

fn all_rows() -> List<RunRow> {
  reports = Map.of(desk.traced, event => (event.run, event.cases.size))
  desk.book.runs.map((id, run) => RunRow {
    id: Int(id),
    activity: desk.book.activity(run.activity).name,
    start: clock.sortable_text(run.span.from),
    when: run.span.full_text(),
    minutes: run.span.minutes(),
    reports: reports.get(id) else 0,
    note: run.note,
  })
}

pub view Runs() {
  var is_adding = false
  var is_correcting = false
  var editing: RunId? = none
  live columns = [
    column("activity", "Activity", filter: true),
    column("start", "When", also_shows: ["when"]),
    column("minutes", "Length"),
    column("reports", "Paired reports"),
    column("note", "Note", cell_class: "wrap"),
    data_table.actions_column("Edit"),
  ]
  live rows = all_rows()
  live table = data_table.table(@rows, row => "{row.id}", @columns, default_sort: "-start")

  <DataTable table={@table} label="Runs" empty="Nothing is logged yet.">
    view buttons() {
      <div class="row">
        <AddButton label="Log a run" on.click={@is_adding = true}/>
        <button on.click={@is_correcting = true}>
          <Icon name={icons.clock}/>"Correct a clock"
        </button>
      </div>
    }
    view cell(row, field) {
      match field {
        "start" => "{row.when}"
        "minutes" => if row.minutes == 0 { "–" } else { {clock.length_text(row.minutes)} }
        "actions" => <EditButton
          name="{row.activity}, {row.when}"
          on.click={@editing = RunId(row.id)}
        />
        else => "{@table.cell_text(row, field)}"
      }
    }
  </DataTable>
  if @is_adding { <RunForm on.close={@is_adding = false}/> }
  if @is_correcting { <ClockForm on.close={@is_correcting = false}/> }
  if @editing is some(id) {
    <RunForm id={id} original={desk.book.runs.get(id)} on.close={@editing = none}/>
  }
}
