// Saving a large book at every key would make typing lag, so a reply is held back until a pause.
import browser
import widgets/toasts
import ../rules/records { Letter }
import ./history
import ./saving

data Typed { position: Size, letter: Letter }

var held: Typed? = none

pub live is_holding = @held is not none

pub action hold(position: Size, letter: Letter) {
  restart if running

  if @held?.position != position { save_now() }
  @held = Typed { position, letter }
  await sleep(500ms)
  save_now()
}

// What has been typed in a case's reply, and is about to be saved.
pub fn held_for(position: Size) -> Letter? {
  if @held?.position == position { @held?.letter } else { none }
}

pub fn save_now() {
  Typed { position, letter } = @held.take() else return
  saving.catch_up()
  history.record_typing(position, saving.book)
  saving.save(it => it.edit_reply(position, letter)) catch refusal {
    toasts.show(refusal.message, kind: :warning)
  }
}

task save_on_leaving {
  loop {
    await Window.wait_for(["blur", "pagehide"])
    save_now()
  }
}
