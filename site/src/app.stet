import icons { Icon }
import router
import site
import widgets/shortcuts
import widgets/toasts
import widgets/tooltips
import ./book_menu { BookDialogs, BookMenu, BookNotices }
import ./desk/history { Step }
import ./desk/saving
import ./desk/undoing
import ./log/log_screen { LogScreen }
import ./patterns/patterns_screen { PatternsScreen }
import ./places/places_screen { PlacesScreen }
import ./reports/reports_screen { ReportsScreen }

const config = site.Config { base: "./" }

table Screen | label: Str {
  reports    | "Reports"
  patterns   | "Patterns"
  log        | "Site log"
  map        | "Map"
}

const commands = [
  shortcuts.Command { id: Step.back, label: "Undo", keys: "mod+z" },
  shortcuts.Command { id: Step.forward, label: "Redo", keys: "mod+shift+z" },
]

// The screen is in the query and not the path, so that the page works in any folder of any host.
view Page() {
  var listener = shortcuts.Listener()
  live screen = Screen.from_name(router.query("screen") else "") else :reports
  live report = router.query("report")?.to_int()

  fn press(key: KeyEvent) {
    undoing.take_step(@listener.press(key, commands) else return)
  }

  <title>"{@screen.label} · Earshot"</title>
  <div class="shell" on.keydown={press(event)}>
    <header>
      <a class="brand" href="?screen=reports"><Icon name={icons.ear}/>"Earshot"</a>
      <nav>
        for item in Screen.all {
          <a href="?screen={item.name}" aria-current={if item == @screen { "page" }}>
            <ScreenIcon screen={item}/>{item.label}
          </a>
        }
      </nav>
      <div class="row"><UndoButtons/><BookMenu/></div>
    </header>
    <main class="desk">
      <BookNotices/>
      // The sample stands in for a book that can't be read, and any change would be saved over it.
      if not saving.is_unreadable {
        match @screen {
          :reports => <ReportsScreen number={@report}/>
          :patterns => <PatternsScreen/>
          :log => <LogScreen/>
          :map => <PlacesScreen/>
        }
      }
    </main>
    <BookDialogs/>
    <toasts.ToastList/>
    <tooltips.Tooltips/>
  </div>
}

view ScreenIcon(screen: Screen) {
  match screen {
    :reports => <Icon name={icons.inbox}/>
    :patterns => <Icon name={icons.chart_bar}/>
    :log => <Icon name={icons.clipboard_list}/>
    :map => <Icon name={icons.compass}/>
  }
}

view UndoButtons() {
  <button
    class="ghost icon"
    aria-label="Undo"
    data-tip="Undo"
    disabled={not undoing.can_undo}
    on.click={undoing.take_step(:back)}
  >
    <Icon name={icons.undo_2}/>
  </button>
  <button
    class="ghost icon"
    aria-label="Redo"
    data-tip="Redo"
    disabled={not undoing.can_redo}
    on.click={undoing.take_step(:forward)}
  >
    <Icon name={icons.redo_2}/>
  </button>
}
