// Adds an activity, or edits the one that has this id.
import ../desk/changes
import ../form_dialog { FormDialog }
import ../rules/records { Activity, ActivityId, Reach }
import ../rules/sounds { Sound }
import ./place_fields { PlaceFields, Whereabouts }

pub view ActivityForm(id: ActivityId? = none, original: Activity? = none, on.close) {
  var name: Text = original?.name else ""
  var made: List<Sound> = original?.sounds else []
  var reach_km = place_fields.write_km(original?.reach else 4000)
  var whereabouts = Whereabouts.of(original?.place)
  var problem = ""

  fn set_made(sound: Sound, is_made: Bool) {
    @made = Sound.all.filter(it => if it == sound { is_made } else { @made.has(it) })
  }

  fn save() {
    if @name.is_blank() { return refuse("Give the activity a name.") }
    place = @whereabouts.place() else return refuse(place_fields.how_to_place)
    reach = read_reach(@reach_km) else return refuse("Say how many kilometres its sound carries.")
    if @made.is_empty() { return refuse("Tick at least one sound.") }
    activity = Activity { name: @name.trim(), place, sounds: @made, reach }
    target = id
    _ = changes.make_or_fail(book => book.save_activity(target, activity)) catch refusal {
      return refuse(refusal.message)
    }

    on.close()
  }

  fn remove(known: ActivityId) {
    changes.make_or_fail(book => book.remove_activity(known)) catch refusal {
      return refuse(refusal.message)
    }

    on.close()
  }

  fn refuse(message: Str) { @problem = message }

  <FormDialog
    title={if id is none { "New activity" } else { "Edit this activity" }}
    record={original}
    problem={@problem}
    on.save={save()}
    on.close={on.close()}
  >
    <PlaceFields whereabouts={edit @whereabouts}>
      <label>"Name" <input placeholder="Dozer, north dump" value={edit @name}/></label>
      <label>
        "Usually heard up to, in km" <input inputmode="decimal" value={edit @reach_km}/>
      </label>
    </PlaceFields>
    <fieldset class="choices">
      <legend>"Sounds that it makes"</legend>
      for sound in Sound.all if sound != :other {
        <label>
          <input type="checkbox" checked={@made.has(sound)} on.change={set_made(sound, checked)}/>
          {sound.label}
        </label>
      }
    </fieldset>
    if id is not none {
      <p class="preview">
        "A change applies to past runs too. If the work has moved, add a new activity."
      </p>
    }
    view buttons() {
      if id is some(known) {
        <button type="button" class="danger" on.click={remove(known)}>"Remove"</button>
      }
    }
  </FormDialog>
}

fn read_reach(km: Str) -> Reach? { Reach.of(try place_fields.read_km(km)) }
