// Takes a log from a spreadsheet, and shows what it would add before anything is saved.
import browser
import uploads
import widgets/toasts
import ../desk
import ../desk/changes
import ../form_dialog { FormDialog }
import ../forms { refuse }
import ../rules/importing { Outcome }
import ../rules/sheets { Join, Sheet }

const most_items_shown = 8
const most_lines_named = 40

table example(sheet: Sheet) -> Str {
  :runs => "activity,date,start,end,note\nDozer,7/12/2026,21:00,04:00,Top lift\nBlasting,8/12/2026,13:05"
  :wind => "date,time,from,speed\n7/12/2026,21:00,NW,12\n7/12/2026,22:00,305,9"
}

table hint(sheet: Sheet) -> Str {
  :runs => "It may also name “end date” and “note”. Each activity has to be on the map already."
  :wind => "Speeds are in km/h. A reading replaces any that's logged for the same minute."
}

// What the sheet would bring in, were she to agree to its joins.
fn trial(sheet: Sheet, text: Str) -> Outcome {
  var scratch = copy desk.book
  importing.bring_in(edit scratch, sheet, text, joins_are_meant: true)
}

pub view ImportForm(sheet: Sheet, on.close) {
  var text = ""
  var agrees_to_joins = false
  var skips_problems = false
  live form = forms.state(on.close: on.close())
  live outcome = trial(sheet, @text)

  fn set_text(entered: Str) {
    @text = entered
    @agrees_to_joins = false
    @skips_problems = false
    @form.clear_problem()
  }

  action open(files: List<File>) {
    restart if running

    contents = await Files.read_text(files.first() else return)
    if contents is some(found) {
      set_text(found)
    } else {
      @form.show_problem("That file can't be read. Save it as “CSV UTF-8”.")
    }
  }

  fn save() {
    if @outcome.taken == 0 { refuse("There's nothing new to bring in.") }
    if not @outcome.joins.is_empty() and not @agrees_to_joins {
      refuse("Take out any ditto marks, or agree that the joined lines are meant as one.")
    }

    if not @outcome.problems.is_empty() and not @skips_problems {
      refuse("Mend those lines, or choose to leave them out.")
    }

    store(sheet, @text, @agrees_to_joins)
  }

  <FormDialog title="Import {sheet.label.lower_ascii()}" form={@form} on.save={@form.submit(save)}>
    <p class="preview">
      "The first line names the columns: {sheet.needed_columns.join(", ")}. {hint(sheet)} Dates have the day first."
    </p>
    <uploads.DropZone class="stack" on.files={open(value)}>
      <label>
        "Paste cells here, or drop a CSV file"
        <textarea
          rows="7"
          wrap="off"
          placeholder={example(sheet)}
          value={@text}
          on.input={set_text(value)}
        ></textarea>
      </label>
      <div>
        <uploads.FileButton accept=".csv,.tsv,.txt" multiple={false} on.files={open(value)}>
          "Choose a file"
        </uploads.FileButton>
      </div>
    </uploads.DropZone>
    if not @text.is_blank() { <Preview outcome={@outcome}/> }
    if @outcome.taken > 0 and not @outcome.problems.is_empty() {
      <label><input type="checkbox" checked={edit @skips_problems}/>"Leave out those lines"</label>
    }
    if not @outcome.joins.is_empty() { <Joins joins={@outcome.joins}/> }
    if @outcome.taken > 0 and not @outcome.joins.is_empty() {
      <label>
        <input type="checkbox" checked={edit @agrees_to_joins}/>"The joined lines are meant as one"
      </label>
    }
  </FormDialog>
}

fn store(sheet: Sheet, text: Text, joins_are_meant: Bool) {
  outcome = changes.make_or_fail(
    book => importing.bring_in(edit book, sheet, text, joins_are_meant: joins_are_meant)
  )
  toasts.show("Brought in {outcome.taken.with_noun("line", "lines")}.", kind: :success)
}

fn earlier_times_notice(lines: [Int]) -> Text {
  if lines is [line] {
    return "Line {line} matches only the times that a run had before it was corrected or edited. "
      + "If it's a different run, enter it by Log a run."
  }

  named = lines[..min(lines.size - 1, most_lines_named)].map(line => "{line}")
  last = if named.size == lines.size - 1 {
    "{lines[named.size]}"
  } else {
    "{lines.size - named.size} more"
  }

  "Lines {named.join(", ")} and {last} match only the times that runs had before they were corrected "
    + "or edited. If one is a different run, enter it by Log a run."
}

view Preview(outcome: Outcome) {
  problems = outcome.problems

  <p class="outcome" role="status">
    "{outcome.taken} new, {outcome.known} already logged, {problems.size.with_noun("problem", "problems")}"
  </p>
  if not outcome.known_by_earlier_times.is_empty() {
    <p class="alert warning earlier">{earlier_times_notice(outcome.known_by_earlier_times)}</p>
  }
  if not outcome.unread_columns.is_empty() {
    <p class="alert warning unread">
      "These columns aren't read: {outcome.unread_columns.join(", ")}."
    </p>
  }
  if not problems.is_empty() { <ShortList class="problems" items={problems}/> }
}

view Joins(joins: [Join]) {
  <div class="alert warning joined">
    "Quote marks make several lines into one. Any ditto marks must come out, or lines will be lost."
    <ShortList items={joins.map(join_text)}/>
  </div>
}

fn join_text(join: Join) -> Text {
  link = if join.last == join.first + 1 { "and" } else { "to" }
  "Lines {join.first} {link} {join.last} are joined."
}

view ShortList(items: [Text], ...ul) {
  <ul ...>
    for index, item in items[..min(items.size, most_items_shown)] key index { <li>{item}</li> }
    if items.size > most_items_shown { <li>"And {items.size - most_items_shown} more."</li> }
  </ul>
}
