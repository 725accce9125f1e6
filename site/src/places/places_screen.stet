import ../desk
import ../rules/compass
import ./site_map { SiteMap }

pub view PlacesScreen() {
  <header class="masthead">
    <hgroup>
      <h1>"Map"</h1>
      <p>"Where the homes and the work are, from the centre of the site."</p>
    </hgroup>
  </header>
  <div class="halves">
    <section class="sheet-of-paper"><SiteMap/></section>
    <div class="stack"><Homes/><Activities/></div>
  </div>
}

view Homes() {
  <section class="sheet-of-paper homes">
    <header class="row">
      <h2>"Homes"</h2>
    </header>
    <ul class="list">
      for id, home in desk.book.homes {
        <li>
          <div><strong>{home.resident}</strong><small>{home.address}</small></div>
          <span class="muted">{home.place.summary()}</span>
        </li>
      }
    </ul>
  </section>
}

view Activities() {
  <section class="sheet-of-paper activities">
    <header class="row">
      <h2>"Activities"</h2>
    </header>
    <ul class="list">
      for id, work in desk.book.activities {
        sounds = work.sounds.map(sound => "{sound.label}").join(", ")
        <li>
          <div>
            <strong>{work.name}</strong>
            <small>"{sounds} · carries {compass.km_text(work.reach)}"</small>
          </div>
          <span class="muted">{work.place.summary()}</span>
        </li>
      }
    </ul>
  </section>
}
