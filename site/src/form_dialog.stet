import icons { Icon }
import router
import widgets/dialog
import ./forms

const discard_question = "Discard what you've typed?"

// A form in a dialog. So that nothing typed is lost, a stray click outside doesn't close it, and
// Escape or leaving the page asks first.
//
// A form is outdated, and can't be saved, once another tab has changed what it would save over.
// `buttons` go at the start of its footer.
pub view FormDialog(
  title: Str,
  form: forms.state,
  is_outdated: Bool = false,
  on.save,
  children: view(),
  buttons: view(),
) {
  var is_touched = false

  task guard_what_was_typed {
    run while @is_touched

    await router.ask_before_leaving(discard_question)
  }

  action escape() {
    skip if running

    if not @is_touched { return form.close() }
    if await dialog.confirm(
      discard_question,
      accept: "Discard",
      decline: "Keep editing",
      is_destructive: true,
    ) {
      form.close()
    }
  }

  <dialog.AlertDialog class="form-dialog" aria-label={title} on.close={escape()}>
    <form on.input={@is_touched = true} on.submit={on.save()}>
      <h2>{title}</h2>
      children()
      if is_outdated {
        <p class="alert danger" role="alert">
          "This was changed in another tab. Cancel, and open it again to see that change."
        </p>
      } else if not form.problem.is_empty() {
        <p class="alert danger" role="alert">{form.problem}</p>
      }
      <footer class="row">
        if not is_outdated { buttons() }
        <button type="button" class="end" on.click={form.close()}>"Cancel"</button>
        <button class="primary" disabled={is_outdated}>"Save"</button>
      </footer>
    </form>
  </dialog.AlertDialog>
}

// The dialog for one record. `record` is what saving would replace, as the book has it now, and
// the form is outdated if that has changed since it opened.
pub view RecordDialog<Record: Equal + Copy + Owned>(
  title: Str,
  form: forms.state,
  record: Record,
  on.save,
  children: view(),
  buttons: view(),
) {
  var opened_with = copy record

  <FormDialog title={title} form={form} is_outdated={record != @opened_with} on.save={on.save()}>
    children()
    view buttons() { buttons() }
  </FormDialog>
}

pub view AddButton(label: Str, on.click) {
  <button class="end" on.click={on.click()}><Icon name={icons.plus}/>{label}</button>
}

pub view EditButton(name: Str, on.click) {
  <button class="ghost icon small" aria-label="Edit {name}" on.click={on.click()}>
    <Icon name={icons.pencil}/>
  </button>
}
