// Adds a home, or edits the one that has this id.
import ../desk/changes
import ../form_dialog { RecordDialog }
import ../forms { refuse }
import ../rules/records { Home, HomeId }
import ./place_fields { PlaceFields, Whereabouts }

pub view HomeForm(id: HomeId? = none, original: Home? = none, on.saved: HomeId, on.close) {
  var resident: Text = original?.resident else ""
  var address: Text = original?.address else ""
  var whereabouts = Whereabouts.of(original?.place)
  live form = forms.state(on.close: on.close())

  fn save() {
    if @resident.is_blank() { refuse("Give the resident's name.") }
    place = @whereabouts.place() else refuse(place_fields.how_to_place)
    on.saved(store(id, Home { resident: @resident.trim(), address: @address.trim(), place }))
  }

  <RecordDialog
    title={if id is none { "New home" } else { "Edit this home" }}
    form={@form}
    record={original}
    on.save={@form.submit(save)}
  >
    <PlaceFields whereabouts={edit @whereabouts}>
      <label>"Resident" <input value={edit @resident}/></label>
      <label>"Address" <input value={edit @address}/></label>
    </PlaceFields>
    view buttons() {
      if id is some(known) {
        <button type="button" class="danger" on.click={@form.submit(() => remove(known))}>
          "Remove"
        </button>
      }
    }
  </RecordDialog>
}

fn store(id: HomeId?, home: Home) -> HomeId {
  changes.make_or_fail(book => book.save_home(id, home))
}

fn remove(id: HomeId) { changes.make_or_fail(book => book.remove_home(id)) }
