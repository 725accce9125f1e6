import icons { Icon }
import widgets/tabs
import ../rules/sheets { Sheet }
import ./import_form { ImportForm }
import ./readings { Readings }
import ./runs { Runs }

pub view LogScreen() {
  var is_importing = false
  var sheet = Sheet.runs

  <header class="masthead">
    <hgroup>
      <h1>"Site log"</h1>
      <p>"Every report is checked against this, and again whenever it changes."</p>
    </hgroup>
    <button class="primary" on.click={@is_importing = true}>
      <Icon name={icons.upload}/>"Import"
    </button>
  </header>
  if @is_importing {
    <ImportForm sheet={@sheet} on.close={@is_importing = false}/>
  }
  <section class="sheet-of-paper">
    <tabs.Tabs
      id="log"
      aria-label="Logs"
      items={Sheet.all}
      selected={@sheet}
      on.select={@sheet = value}
    >
      view label(item) { {item.label} }
    </tabs.Tabs>
    <tabs.Panel id="log">
      match @sheet {
        :runs => <Runs/>
        :wind => <Readings/>
      }
    </tabs.Panel>
  </section>
}
