import icons { Icon }
import site
import widgets/toasts
import widgets/tooltips
import ./desk
import ./reports/screen { ReportsScreen }

const config = site.Config { base: "./" }

view Page(report: Int? = none) at "/" {
  <div class="shell">
    <header>
      <a class="brand" href="/"><Icon name={icons.ear}/>"Earshot"</a>
      <div class="row"><UndoButtons/></div>
    </header>
    <main class="desk">
      <ReportsScreen number={report}/>
    </main>
    <toasts.ToastList/>
    <tooltips.Tooltips/>
  </div>
}

view UndoButtons() {
  <button
    class="ghost icon"
    aria-label="Undo"
    data-tip="Undo"
    disabled={not desk.can_undo}
    on.click={desk.step_back()}
  >
    <Icon name={icons.undo_2}/>
  </button>
  <button
    class="ghost icon"
    aria-label="Redo"
    data-tip="Redo"
    disabled={not desk.can_redo}
    on.click={desk.step_forward()}
  >
    <Icon name={icons.redo_2}/>
  </button>
}
