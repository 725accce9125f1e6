// The log of the wind.
import fields
import icons { Icon }
import extra/data_table { DataTable, column }
import ../desk
import ../form_dialog { AddButton, EditButton }
import ../rules/clock
import ../rules/compass
import ../rules/wind { Reading }
import ./reading_form { ReadingForm }

pub data ReadingRow { time: Text, when: Text, point: Text, reading: Reading }
pub ReadingRow is fields.Fields

fn row_for(reading: Reading) -> ReadingRow {
  ReadingRow {
    time: clock.sortable_text(reading.at),
    when: "{clock.date_text(reading.at)}, {clock.time_text(reading.at)}",
    point: compass.point_name(reading.wind.from),
    reading,
  }
}

pub view Readings() {
  var is_adding = false
  var editing: Reading? = none
  live columns = [
    column("time", "When", also_shows: ["when"]),
    column("reading.wind.from", "From", also_shows: ["point"]),
    column("reading.wind.speed", "Speed"),
    data_table.actions_column("Edit"),
  ]
  live rows = desk.book.readings.map(row_for)
  live table = data_table.table(@rows, row => row.time, @columns, default_sort: "-time")

  <DataTable
    table={@table}
    label="Wind readings"
    empty="There are no readings, so the wind lowers no score."
  >
    view buttons() {
      <AddButton label="Add a reading" on.click={@is_adding = true}/>
    }
    view cell(row, field) {
      blowing = row.reading.wind
      match field {
        "time" => "{row.when}"
        "reading.wind.from" => {
          "{row.point}, {blowing.from}° "
          <span style.display="inline-block" style.rotate="{blowing.from}deg">
            <Icon name={icons.arrow_down}/>
          </span>
        }
        "reading.wind.speed" => "{blowing.speed} km/h"
        else => <EditButton name={row.when} on.click={@editing = row.reading}/>
      }
    }
  </DataTable>
  if @is_adding { <ReadingForm on.close={@is_adding = false}/> }
  if @editing is some(reading) {
    <ReadingForm original={reading} on.close={@editing = none}/>
  }
}
