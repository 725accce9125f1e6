// Changes to the replies: her own drafts, and the letters that she has sent.
part of book

// With no letter, the reply goes back to being the page's own draft.
pub fn Book.edit_reply(edit self, position: Size, letter: Letter?) {
  claim succeeds == (position < old @cases.size)
  claim if fails { identical(self, old self) }
  claim if succeeds {
    only_changes(old self, self, position, Case { ..old @cases[position], edited: letter })
  }

  if position >= @cases.size { fail Refusal.gone }
  @cases[position].edited = letter
}

pub fn Book.mark_sent(edit self, position: Size, letter: Letter) {
  claim succeeds == (position < old @cases.size)
  claim if fails { identical(self, old self) }
  claim if succeeds {
    (was, sent) = (old @cases[position], @cases[position].sent)
    answered = Case { ..was, edited: none, sent, waived_facts: none }
    sent == was.sent + [letter] and only_changes(old self, self, position, answered)
  }

  @edit_reply(position, none)
  @cases[position].sent.push(letter)
  @cases[position].waived_facts = none
}

// Says that the latest reply needs no follow-up, for as long as these are the facts.
pub fn Book.waive_follow_up(edit self, position: Size, facts: Text) {
  claim succeeds == ((old @cases).get(position) is some(it) and it.sent.size > 0)
  claim if fails { identical(self, old self) }
  claim if succeeds {
    only_changes(old self, self, position, Case { ..old @cases[position], waived_facts: facts })
  }

  if position >= @cases.size or @cases[position].sent.is_empty() { fail Refusal.gone }
  @cases[position].waived_facts = facts
}

spec fn has_letter(case: Case, letter: Letter) -> Bool {
  case.edited == letter or case.sent.has(letter)
}

// Reopens the last reply for editing.
pub fn Book.mark_unsent(edit self, position: Size) {
  claim succeeds
    == ((old @cases).get(position) is some(it) and it.sent.size > 0 and it.edited is none)
  claim if fails { identical(self, old self) }
  claim if succeeds {
    (was, sent) = (old @cases[position], @cases[position].sent)
    reopened = Case { ..was, edited: was.sent.last(), sent, waived_facts: none }
    sent == was.sent[..was.sent.size - 1] and only_changes(old self, self, position, reopened)
  }

  // Whatever she has written, sent or not, is still in the book.
  claim every i, case in old @cases {
    every letter: Letter {
      if has_letter(case, letter) { has_letter(@cases[i], letter) }
    }
  }

  if position >= @cases.size { fail Refusal.gone }
  if @cases[position].edited is not none { fail Refusal.has_draft }
  letter = @cases[position].sent.pop() else fail Refusal.gone
  @cases[position].edited = letter
  @cases[position].waived_facts = none
}
