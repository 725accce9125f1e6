import icons { Icon }
import router
import widgets/dialog

const discard_question = "Discard what you've typed?"

// A form in a dialog. So that nothing typed is lost, a stray click outside doesn't close it, and
// Escape or leaving the page asks first.
//
// `record` is what saving would replace, as the book has it now. If another tab changes that, the
// form is out of date and can't be saved. `buttons` go at the start of its footer.
pub view FormDialog<Record: Equal + Copy + Owned>(
  title: Str,
  record: Record,
  problem: Str,
  on.save,
  on.close,
  children: view(),
  buttons: view(),
) {
  var opened_with = copy record
  var is_touched = false
  live is_outdated = record != @opened_with

  task guard_what_was_typed {
    run while @is_touched

    await router.ask_before_leaving(discard_question)
  }

  action escape() {
    skip if running

    if not @is_touched { return on.close() }
    if await dialog.confirm(
      discard_question,
      accept: "Discard",
      decline: "Keep editing",
      is_destructive: true,
    ) {
      await on.close()
    }
  }

  <dialog.AlertDialog class="form-dialog" aria-label={title} on.close={escape()}>
    <form on.input={@is_touched = true} on.submit={on.save()}>
      <h2>{title}</h2>
      children()
      if @is_outdated {
        <p class="alert danger" role="alert">
          "This was changed in another tab. Cancel, and open it again to see that change."
        </p>
      } else if not problem.is_empty() {
        <p class="alert danger" role="alert">{problem}</p>
      }
      <footer class="row">
        if not @is_outdated { buttons() }
        <button type="button" class="end" on.click={on.close()}>"Cancel"</button>
        <button class="primary" disabled={@is_outdated}>"Save"</button>
      </footer>
    </form>
  </dialog.AlertDialog>
}

pub view AddButton(label: Str, on.click) {
  <button class="end" on.click={on.click()}><Icon name={icons.plus}/>{label}</button>
}

pub view EditButton(name: Str, on.click) {
  <button class="ghost icon small" aria-label="Edit {name}" on.click={on.click()}>
    <Icon name={icons.pencil}/>
  </button>
}
