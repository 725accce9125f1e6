import ./runs { Runs }

pub view LogScreen() {
  <header class="masthead">
    <hgroup>
      <h1>"Site log"</h1>
      <p>"Every report is checked against this, and again whenever it changes."</p>
    </hgroup>
  </header>
  <section class="sheet-of-paper">
    <Runs/>
  </section>
}
