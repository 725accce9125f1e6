import icons { Icon }
import site
import ./desk
import ./reports/inbox { Inbox }
import ./totals { Totals }

const config = site.Config { base: "./" }

view Page() {
  <div class="shell">
    <header>
      <a class="brand" href="/"><Icon name={icons.ear}/>"Earshot"</a>
    </header>
    <main class="desk">
      <Totals/>
      <Inbox/>
    </main>
  </div>
}
