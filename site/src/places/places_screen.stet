import ../desk
import ../form_dialog { AddButton, EditButton }
import ../rules/compass
import ../rules/records { ActivityId, HomeId }
import ./activity_form { ActivityForm }
import ./home_form { HomeForm }
import ./site_map { SiteMap }

pub view PlacesScreen() {
  <header class="masthead">
    <hgroup>
      <h1>"Map"</h1>
      <p>"Where the homes and the work are, from the centre of the site."</p>
    </hgroup>
  </header>
  <div class="halves">
    <section class="sheet-of-paper"><SiteMap/></section>
    <div class="stack"><Homes/><Activities/></div>
  </div>
}

view Homes() {
  var is_adding = false
  var editing: HomeId? = none

  if @is_adding { <HomeForm on.close={@is_adding = false}/> }
  if @editing is some(id) {
    <HomeForm id={id} original={desk.book.homes.get(id)} on.close={@editing = none}/>
  }
  <section class="sheet-of-paper homes">
    <header class="row">
      <h2>"Homes"</h2>
      <AddButton label="Add a home" on.click={@is_adding = true}/>
    </header>
    if desk.book.homes.is_empty() { <p class="muted">"Add the homes that you hear from."</p> }
    <ul class="list">
      for id, home in desk.book.homes {
        <li>
          <div><strong>{home.resident}</strong><small>{home.address}</small></div>
          <span class="muted">{home.place.summary()}</span>
          <EditButton name={home.resident} on.click={@editing = id}/>
        </li>
      }
    </ul>
  </section>
}

view Activities() {
  var is_adding = false
  var editing: ActivityId? = none

  if @is_adding { <ActivityForm on.close={@is_adding = false}/> }
  if @editing is some(id) {
    <ActivityForm id={id} original={desk.book.activities.get(id)} on.close={@editing = none}/>
  }
  <section class="sheet-of-paper activities">
    <header class="row">
      <h2>"Activities"</h2>
      <AddButton label="Add an activity" on.click={@is_adding = true}/>
    </header>
    if desk.book.activities.is_empty() {
      <p class="muted">"Add each kind of work, such as blasting or a dozer."</p>
    }
    <ul class="list">
      for id, work in desk.book.activities {
        sounds = work.sounds.map(sound => "{sound.label}").join(", ")
        <li>
          <div>
            <strong>{work.name}</strong>
            <small>"{sounds} · carries {compass.km_text(work.reach)}"</small>
          </div>
          <span class="muted">{work.place.summary()}</span>
          <EditButton name={work.name} on.click={@editing = id}/>
        </li>
      }
    </ul>
  </section>
}
