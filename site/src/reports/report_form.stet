// Takes down a new report, or edits the one at `position`.
import router
import ../desk
import ../desk/changes
import ../form_dialog { RecordDialog }
import ../forms { refuse }
import ../places/home_form { HomeForm }
import ../rules/records { HomeId, Report }
import ../rules/sounds { Sound }
import ./when_fields { When, WhenFields }
import ../today

pub view ReportForm(position: Size? = none, original: Report? = none, on.close) {
  var home: HomeId? = original?.home
  var words: Text = original?.words else ""
  var chosen_sound: Sound? = original?.sound
  var when = if original is some(report) {
    When.describing(report.window)
  } else {
    When { date: today.date() }
  }

  var is_adding_home = false
  live form = forms.state(on.close: on.close())

  // The sound follows the resident's words until the liaison chooses one herself. A click on the
  // one that's suggested is a choice too, though it changes nothing.
  live sound = @chosen_sound else sounds.suggested_by(@words) else :other

  fn save() {
    from = @home else refuse("Choose who reported it.")
    window = @when.window() else refuse("Give a date and a time, however rough.")
    store(position, Report { home: from, window, sound: @sound, words: @words.trim() })
  }

  <RecordDialog
    title={if position is some(at) { "Edit report {at + 1}" } else { "Take down a report" }}
    form={@form}
    record={original}
    on.save={@form.submit(save)}
  >
    <div class="with-button">
      <label>
        "Who reported it?"
        <select value={edit @home}>
          <option value="">"Choose a resident"</option>
          for id, known in desk.book.homes {
            <option value="{id}">
              {known.resident} if not known.address.is_empty() { ", {known.address}" }
            </option>
          }
        </select>
      </label>
      <button type="button" on.click={@is_adding_home = true}>"Someone new"</button>
    </div>
    <label>"In their words" <textarea rows="2" value={edit @words}></textarea></label>
    <fieldset class="choices">
      <legend>"What kind of sound?"</legend>
      for choice in Sound.all {
        <label>
          <input
            type="radio"
            name="sound"
            checked={@sound == choice}
            on.change={@chosen_sound = choice}
            on.click={@chosen_sound = choice}
          />
          {choice.label}
        </label>
      }
    </fieldset>
    <WhenFields when={edit @when}/>
  </RecordDialog>
  if @is_adding_home {
    <HomeForm on.saved={@home = value} on.close={@is_adding_home = false}/>
  }
}

fn store(position: Size?, report: Report) {
  edited = position else {
    added = changes.make_or_fail(book => book.add_report(report))
    return router.push("?report={added + 1}")
  }

  changes.make_noting_lost_pairings(book => book.edit_report(edited, report))
}
