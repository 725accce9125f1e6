// Adds a home, or edits the one that has this id.
import ../desk/changes
import ../form_dialog { FormDialog }
import ../rules/records { Home, HomeId }
import ./place_fields { PlaceFields, Whereabouts }

pub view HomeForm(id: HomeId? = none, original: Home? = none, on.saved: HomeId, on.close) {
  var resident: Text = original?.resident else ""
  var address: Text = original?.address else ""
  var whereabouts = Whereabouts.of(original?.place)
  var problem = ""

  fn save() {
    if @resident.is_blank() { return refuse("Give the resident's name.") }
    place = @whereabouts.place() else return refuse(place_fields.how_to_place)
    home = Home { resident: @resident.trim(), address: @address.trim(), place }
    target = id
    saved = changes.make_or_fail(book => book.save_home(target, home)) catch refusal {
      return refuse(refusal.message)
    }

    on.saved(saved)
    on.close()
  }

  fn remove(known: HomeId) {
    changes.make_or_fail(book => book.remove_home(known)) catch refusal {
      return refuse(refusal.message)
    }

    on.close()
  }

  fn refuse(message: Str) { @problem = message }

  <FormDialog
    title={if id is none { "New home" } else { "Edit this home" }}
    record={original}
    problem={@problem}
    on.save={save()}
    on.close={on.close()}
  >
    <PlaceFields whereabouts={edit @whereabouts}>
      <label>"Resident" <input value={edit @resident}/></label>
      <label>"Address" <input value={edit @address}/></label>
    </PlaceFields>
    view buttons() {
      if id is some(known) {
        <button type="button" class="danger" on.click={remove(known)}>"Remove"</button>
      }
    }
  </FormDialog>
}
