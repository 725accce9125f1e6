// The reply to a report. The page only drafts it, and the liaison sends it by her own mail.
import icons { Icon }
import widgets/toasts
import ../desk
import ../desk/changes
import ../desk/typing
import ../rules/records { Case, Letter }
import ../rules/replies

pub view Reply(position: Size, case: Case) {
  progress = replies.progress(desk.book, case)

  <div class="reply stack" tabindex="-1">
    if progress == :outdated {
      facts = replies.draft(desk.book, case).facts
      <p class="alert warning row">
        "The facts have changed since you replied. Here's a follow-up."
        <button
          class="small end"
          on.click={changes.make_or_warn(book => book.waive_follow_up(position, facts))}
        >
          "No follow-up needed"
        </button>
      </p>
    }
    if progress != :answered or case.edited is not none {
      // A follow-up gets buttons of its own, so that a second press can't mark it as sent too.
      <Editor key={case.sent.size} position={position} case={case}/>
    }
    for index, letter in reverse case.sent key index {
      <section class="sent">
        <header class="row">
          <h3><Icon name={icons.mail_check}/>"Sent"</h3>
          if index == case.sent.size - 1 and case.edited is none {
            <button
              class="small ghost end"
              on.click={changes.make_or_warn(book => book.mark_unsent(position))}
            >
              "Mark as not sent"
            </button>
          }
        </header>
        <p>{letter.text}</p>
      </section>
    }
  </div>
}

view Editor(position: Size, case: Case) {
  fresh = replies.draft(desk.book, case)
  letter = typing.held_for(position) else case.edited else fresh

  if letter.facts != fresh.facts {
    <p class="alert warning">
      "The facts have changed since you edited this. Check it before you send it."
    </p>
  }
  <textarea
    aria-label="Reply draft"
    value={letter.text}
    on.input={typing.hold(position, Letter { ..letter, text: value })}
  ></textarea>
  <div class="row">
    <button class="primary" on.click={copy_text(letter.text)}>
      <Icon name={icons.clipboard}/>"Copy reply"
    </button>
    <button
      disabled={letter.text.is_blank()}
      on.click={changes.make_or_warn(book => book.mark_sent(position, letter))}
    >
      "Mark as sent"
    </button>
    if letter.facts != fresh.facts {
      <button
        on.click={changes.make_or_warn(book => book.edit_reply(position, Letter {
          ..letter,
          facts: fresh.facts,
        }))}
      >
        "I've checked it"
      </button>
    }
    if letter != fresh {
      <button
        class="ghost end"
        on.click={changes.make_or_warn(book => book.edit_reply(position, none))}
      >
        "Use a fresh draft"
      </button>
    }
  </div>
}

action copy_text(text: Text) {
  skip if running

  if await Clipboard.write(text) {
    toasts.show("Copied. Paste it into an email or a text.", kind: :success)
  } else {
    toasts.show("This browser wouldn't copy it. Select the text and copy that.", kind: :warning)
  }
}
