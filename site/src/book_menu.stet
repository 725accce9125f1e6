// What can be done with the book as a whole: naming it, backing it up and starting another.
import browser
import icons { Icon }
import router
import uploads
import widgets/dialog
import widgets/menus
import widgets/toasts
import ./desk
import ./desk/changes
import ./desk/saving
import ./desk/undoing
import ./form_dialog { RecordDialog }
import ./forms
import ./rules/backups
import ./rules/book { Book }
import ./sample
import ./today

type Errand = naming | restoring

// A book that she's being asked about opening in place of this one.
data Offer { book: Book, name: Text }

var errand: Errand? = none
var offered: Offer? = none

pub view BookMenu() {
  <menus.Menu class="ghost" aria-label="Book">
    view label() { <Icon name={icons.book_open}/>"Book" }
    if not saving.is_unreadable {
      <menus.MenuItem on.click={@errand = :naming}>"Site and signature"</menus.MenuItem>
    }
    <menus.MenuItem on.click={download_backup()}>"Download a backup"</menus.MenuItem>
    <menus.MenuItem on.click={@errand = :restoring}>"Restore a backup"</menus.MenuItem>
    <menus.MenuItem on.click={offer(Book(), "an empty one")}>"Start an empty book"</menus.MenuItem>
    <menus.MenuItem on.click={offer(sample.new_book(), "the sample")}>
      "Load the sample"
    </menus.MenuItem>
  </menus.Menu>
}

pub view BookDialogs() {
  if @errand == :naming { <NamesForm/> }
  if @errand == :restoring { <RestoreDialog/> }
  if @offered is some(it) { <ReplaceDialog offer={it}/> }
  <dialog.ConfirmDialog/>
}

// Says so if what's on the screen isn't the liaison's own, safely saved work.
pub view BookNotices() {
  if saving.is_unreadable {
    <p class="alert danger">
      "The book in this browser can't be read. From the Book menu, download a backup of it, in "
      "case it can be mended, and then restore an earlier one."
    </p>
  }
  if saving.is_unsaved {
    <p class="alert danger unsaved" role="alert">
      if saving.is_left_behind {
        "This tab won't save your changes, since another tab has changed the book. Download a "
        "backup from the Book menu. Then reload, and enter again whatever is missing."
      } else {
        "This browser won't save your changes. Download a backup from the Book menu before you leave."
      }
    </p>
  }
  if desk.book.site == sample.site_name and not saving.is_unreadable {
    <p class="sample">
      "This is a sample fortnight at an invented mine, so try anything. "
      <button class="link" on.click={offer(Book(), "an empty one")}>"Start your own book"</button>
    </p>
  }
}

fn download_backup() {
  Files.download(File([saving.backup()], "earshot-{today.date()}.json"))
}

fn offer(replacement: Book, name: Text) { @offered = Offer { book: replacement, name } }

// `dialog.confirm` has no room for a third button, and would close when it was pressed.
view ReplaceDialog(offer: Offer) {
  var changes_when_asked = saving.outside_changes

  // Neither her answer nor a backup that she has downloaded covers what another tab saves later.
  live is_outdated = saving.outside_changes != @changes_when_asked

  task decline_on_going_back {
    await Window.wait_for(["popstate"])
    @offered = none
  }

  fn accept() {
    saving.catch_up()
    if @is_outdated { return }
    changes.replace_book(offer.book)
    router.push("?screen=reports")
    @errand = if offer.book == Book() { :naming } else { none }
    @offered = none
  }

  title = "Replace this book with {offer.name}?"
  held = desk.book.cases.size.with_noun("report", "reports")

  <dialog.AlertDialog
    class="confirm"
    aria-label={title}
    aria-describedby="way-back"
    on.close={@offered = none}
  >
    <h2>{title}</h2>
    <p id="way-back">
      if saving.is_unreadable {
        "This book can't be read, so Undo won't bring it back. Download a backup of it first."
      } else if saving.is_left_behind {
        "This book has {held}. Another tab has changed the saved one, so Undo may not bring this "
        "one back. Download a backup of it first."
      } else {
        "This book has {held}, and Undo brings it back for a while. {undoing.limits}"
      }
    </p>
    if @is_outdated {
      <p class="alert danger" role="alert">
        "The book was changed in another tab after you were asked. Cancel, and choose again."
      </p>
    }
    <footer class="row">
      <button on.click={download_backup()}>"Download a backup"</button>
      <div class="row end">
        <button autofocus on.click={@offered = none}>"Cancel"</button>
        <button class="danger" disabled={@is_outdated} on.click={accept()}>"Replace"</button>
      </div>
    </footer>
  </dialog.AlertDialog>
}

action restore(files: List<File>) {
  skip if running

  text = await Files.read_text(files.first() else return)
  backup = backups.restore(text else "") catch flaw {
    return toasts.show(flaw.message, kind: :warning)
  }

  offer(backup, "a backup of {backup.cases.size.with_noun("report", "reports")}")
}

view RestoreDialog() {
  <dialog.Dialog aria-label="Restore a backup" on.close={@errand = none}>
    <uploads.DropZone class="empty" on.files={restore(value)}>
      <p>"Drop a backup here, to open it in place of this book."</p>
      <div class="row">
        <uploads.FileButton accept=".json" multiple={false} on.files={restore(value)}>
          "Choose a file"
        </uploads.FileButton>
        <button class="ghost" on.click={@errand = none}>"Cancel"</button>
      </div>
    </uploads.DropZone>
  </dialog.Dialog>
}

view NamesForm() {
  var site_name: Text = desk.book.site
  var liaison: Text = desk.book.liaison
  live form = forms.state(on.close: @errand = none)

  <RecordDialog
    title="How your replies are signed"
    form={@form}
    record={(copy desk.book.site, copy desk.book.liaison)}
    on.save={@form.submit(() => store_names(@site_name.trim(), @liaison.trim()))}
  >
    <label>"Your name" <input value={edit @liaison}/></label>
    <label>"The site's name" <input value={edit @site_name}/></label>
  </RecordDialog>
}

fn store_names(site: Text, liaison: Text) {
  changes.make_or_fail(it => it.set_names(site, liaison))
}
