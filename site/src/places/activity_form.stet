// Adds an activity, or edits the one that has this id.
import ../desk/changes
import ../form_dialog { RecordDialog }
import ../forms { refuse }
import ../rules/records { Activity, ActivityId, Reach }
import ../rules/sounds { Sound }
import ./place_fields { PlaceFields, Whereabouts }

pub view ActivityForm(id: ActivityId? = none, original: Activity? = none, on.close) {
  var name: Text = original?.name else ""
  var made: List<Sound> = original?.sounds else []
  var reach_km = place_fields.write_km(original?.reach else 4000)
  var whereabouts = Whereabouts.of(original?.place)
  live form = forms.state(on.close: on.close())

  fn set_made(sound: Sound, is_made: Bool) {
    @made = Sound.all.filter(it => if it == sound { is_made } else { @made.has(it) })
  }

  fn save() {
    if @name.is_blank() { refuse("Give the activity a name.") }
    place = @whereabouts.place() else refuse(place_fields.how_to_place)
    reach = read_reach(@reach_km) else refuse("Say how many kilometres its sound carries.")
    if @made.is_empty() { refuse("Tick at least one sound.") }
    store(id, Activity { name: @name.trim(), place, sounds: @made, reach })
  }

  <RecordDialog
    title={if id is none { "New activity" } else { "Edit this activity" }}
    form={@form}
    record={original}
    on.save={@form.submit(save)}
  >
    <PlaceFields whereabouts={edit @whereabouts}>
      <label>"Name" <input placeholder="Dozer, north dump" value={edit @name}/></label>
      <label>
        "Usually heard up to, in km" <input inputmode="decimal" value={edit @reach_km}/>
      </label>
    </PlaceFields>
    <fieldset class="choices">
      <legend>"Sounds that it makes"</legend>
      for sound in Sound.all if sound != :other {
        <label>
          <input type="checkbox" checked={@made.has(sound)} on.change={set_made(sound, checked)}/>
          {sound.label}
        </label>
      }
    </fieldset>
    if id is not none {
      <p class="preview">
        "A change applies to past runs too. If the work has moved, add a new activity."
      </p>
    }
    view buttons() {
      if id is some(known) {
        <button type="button" class="danger" on.click={@form.submit(() => remove(known))}>
          "Remove"
        </button>
      }
    }
  </RecordDialog>
}

fn read_reach(km: Str) -> Reach? { Reach.of(try place_fields.read_km(km)) }

fn store(id: ActivityId?, activity: Activity) {
  changes.make_or_fail(book => book.save_activity(id, activity))
}

fn remove(id: ActivityId) { changes.make_or_fail(book => book.remove_activity(id)) }
