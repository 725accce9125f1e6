// The things that the liaison keeps.
import ./clock { Span }
import ./compass { Metres, Place }
import ./sounds { Sound }

pub type HomeId = distinct Int
pub type ActivityId = distinct Int
pub type RunId = distinct Int

pub data Home { resident: Text, address: Text, place: Place }

// How far away an activity can usually be heard.
pub type Reach = Metres where it > 0

// One kind of work at one place, such as the dozer on the north dump.
pub data Activity { name: Text, place: Place, sounds: List<Sound>, reach: Reach }

// One line of the site's log: a blast, or a stretch of time when a machine was working.
pub data Run { activity: ActivityId, span: Span, note: Text = "" }

// What ran and when, which is all that a line of a sheet is known by.
pub data Timing { activity: ActivityId, span: Span }

pub fn Run.timing(self) -> Timing { Timing { activity: @activity, span: @span } }

// What a resident said. The sound came at some time in `window`.
pub data Report { home: HomeId, window: Span, sound: Sound, words: Text = "" }

// A reply, with the facts as they stood when it was written, so that it's plain if they've changed.
pub data Letter { text: Text, facts: Text }

// A report, and what the liaison has done about it.
pub data Case {
  report: Report,
  confirmed: RunId? = none,
  rejected: List<RunId> = [],
  edited: Letter? = none,
  sent: List<Letter> = [],
  // The facts as they stood when she said that the latest reply needed no follow-up. They're kept
  // apart from that letter's own, so that it's still known to be out of date if it's reopened.
  waived_facts: Text? = none,
}

pub type Decision = undecided | confirmed | rejected

pub fn Case.decision_on(self, run: RunId) -> Decision {
  if @confirmed == run { :confirmed } else if @rejected.has(run) { :rejected } else { :undecided }
}

pub fn Case.take_back(edit self, run: RunId) {
  if @confirmed == run { @confirmed = none }
  @rejected.retain(other => other != run)
}
