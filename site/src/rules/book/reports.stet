// Changes to the reports, and the liaison's decisions about their sources.
part of book

// Returns the new case's position.
pub fn Book.add_report(edit self, report: Report) -> ignorable Size {
  claim succeeds == (old @homes).has(report.home)
  claim if succeeds {
    @cases == old @cases + [Case { report }] and result == old @cases.size
  }

  claim if fails { identical(self, old self) }
  claim identical(self, Book { ..old self, cases: @cases })

  if not @homes.has(report.home) { fail Refusal.gone }
  @cases.push(Case { report })
  @cases.size - 1
}

// The case at `position` now has this decision on the run. It keeps its report, its replies and its
// other rejections, and keeps any other source unless this run is confirmed in its place.
spec fn only_decides(
  before: Book,
  after: Book,
  position: Size,
  id: RunId,
  decision: Decision,
) -> Bool {
  (was, now) = (before.cases[position], after.cases[position])
  other_source = if was.confirmed == id { none } else { was.confirmed }
  confirmed = if decision == :confirmed { some(id) } else { other_source }
  only_changes(before, after, position, Case { ..was, confirmed, rejected: now.rejected })
    and now.rejected.has(id) == (decision == :rejected)
    and every other: RunId {
      other == id or now.rejected.has(other) == was.rejected.has(other)
    }
}

// An edit that moves the window off the confirmed run takes back their pairing.
pub fn Book.edit_report(edit self, position: Size, report: Report) {
  claim succeeds == (position < old @cases.size and (old @homes).has(report.home))
  claim if fails { identical(self, old self) }
  claim if succeeds {
    was = old @cases[position]
    is_in_window = @source_of(was) is some(run) and run.span.overlaps(report.window)
    confirmed = if is_in_window { was.confirmed } else { none }
    only_changes(old self, self, position, Case { ..was, report, confirmed })
  }

  if position >= @cases.size or not @homes.has(report.home) { fail Refusal.gone }
  @cases[position].report = report
  if not is_pairing_in_window(@cases[position], @runs) { @cases[position].confirmed = none }
}

// A report has one source, so this replaces any that was confirmed before.
pub fn Book.confirm(edit self, position: Size, id: RunId) {
  // Only the time can stand in the liaison's way. The wind, the sound and the distance can't.
  claim succeeds
    == (position < old @cases.size
      and (old @runs).get(id) is some(logged)
      and logged.span.overlaps(old @cases[position].report.window))
  claim if fails { identical(self, old self) }
  claim if succeeds { only_decides(old self, self, position, id, :confirmed) }

  run = @runs.get(id) else fail Refusal.gone
  if position >= @cases.size { fail Refusal.gone }
  if not run.span.overlaps(@cases[position].report.window) { fail Refusal.outside_window }
  @cases[position].confirmed = id
  @cases[position].rejected.retain(other => other != id)
}

pub fn Book.reject(edit self, position: Size, id: RunId) {
  claim succeeds == (position < old @cases.size)
  claim if fails { identical(self, old self) }
  claim if succeeds { only_decides(old self, self, position, id, :rejected) }

  if position >= @cases.size { fail Refusal.gone }
  edit case = @cases[position]
  if case.confirmed == id { case.confirmed = none }
  if not case.rejected.has(id) { case.rejected.push(id) }
}

// Takes back a confirmation or a rejection.
pub fn Book.reconsider(edit self, position: Size, id: RunId) {
  claim succeeds == (position < old @cases.size)
  claim if fails { identical(self, old self) }
  claim if succeeds { only_decides(old self, self, position, id, :undecided) }

  if position >= @cases.size { fail Refusal.gone }
  @cases[position].take_back(id)
}
