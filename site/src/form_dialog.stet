import icons { Icon }
import widgets/dialog

// A form in a dialog. A stray click outside doesn't close it, since that would lose what was typed.
// `buttons` go at the start of its footer.
pub view FormDialog(
  title: Str,
  problem: Str,
  on.save,
  on.close,
  children: view(),
  buttons: view(),
) {
  <dialog.AlertDialog class="form-dialog" aria-label={title} on.close={on.close()}>
    <form on.submit={on.save()}>
      <h2>{title}</h2>
      children()
      if not problem.is_empty() { <p class="alert danger" role="alert">{problem}</p> }
      <footer class="row">
        buttons()
        <button type="button" class="end" on.click={on.close()}>"Cancel"</button>
        <button class="primary">"Save"</button>
      </footer>
    </form>
  </dialog.AlertDialog>
}

pub view AddButton(label: Str, on.click) {
  <button class="end" on.click={on.click()}><Icon name={icons.plus}/>{label}</button>
}

pub view EditButton(name: Str, on.click) {
  <button class="ghost icon small" aria-label="Edit {name}" on.click={on.click()}>
    <Icon name={icons.pencil}/>
  </button>
}
