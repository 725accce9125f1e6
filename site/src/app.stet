import icons { Icon }
import site
import ./reports/screen { ReportsScreen }

const config = site.Config { base: "./" }

view Page(report: Int? = none) at "/" {
  <div class="shell">
    <header>
      <a class="brand" href="/"><Icon name={icons.ear}/>"Earshot"</a>
    </header>
    <main class="desk">
      <ReportsScreen number={report}/>
    </main>
  </div>
}
