// Changes to the map: its homes and its activities.
part of book

// Each `save_` method edits the record that has this id, or adds one if there's no id.
pub fn Book.save_home(edit self, id: HomeId?, home: Home) -> ignorable HomeId {
  claim fails == (id is some(asked) and not (old @homes).has(asked))
  claim if fails { identical(self, old self) }
  claim identical(self, Book { ..old self, homes: @homes, next_id: @next_id })
  claim if succeeds { only_saves(old @homes, @homes, id, result, home) }

  if id is some(known) and not @homes.has(known) { fail Refusal.gone }
  saved = id else HomeId(@next_id)
  if id is none { @next_id += 1 }
  @homes[saved] = home
  saved
}

pub fn Book.remove_home(edit self, id: HomeId) {
  claim fails == any case in @cases { case.report.home == id }
  claim if fails { identical(self, old self) } else { only_removes(old @homes, @homes, id) }
  claim identical(self, Book { ..old self, homes: @homes })

  if @cases.any(case => case.report.home == id) { fail Refusal.home_in_use }
  @homes.retain((other, _) => other != id)
}

pub fn Book.activity_named(self, name: Str) -> ActivityId? {
  wanted = unicode.name_key(name)
  for id, activity in @activities {
    if unicode.name_key(activity.name) == wanted { return id }
  }

  none
}

pub fn Book.save_activity(edit self, id: ActivityId?, activity: Activity) -> ignorable ActivityId {
  claim if fails { identical(self, old self) }
  claim identical(self, Book { ..old self, activities: @activities, next_id: @next_id })
  claim if succeeds {
    only_saves(old @activities, @activities, id, result, activity)
  }

  // An activity is refused for no other reason than a missing record, or a name that's in use.
  spec is_gone = id is some(asked) and not (old @activities).has(asked)
  spec is_taken = any other, named in old @activities {
    id != other and unicode.name_key(named.name) == unicode.name_key(activity.name)
  }

  claim if fails { is_gone or is_taken }

  if id is some(known) and not @activities.has(known) { fail Refusal.gone }
  saved = id else ActivityId(@next_id)
  if @activity_named(activity.name) is some(named) and named != saved { fail Refusal.name_taken }
  if id is none { @next_id += 1 }
  @activities[saved] = activity
  saved
}

pub fn Book.remove_activity(edit self, id: ActivityId) {
  claim fails == any _, run in @runs { run.activity == id }
  claim if fails { identical(self, old self) }
  claim identical(self, Book { ..old self, activities: @activities })
  claim if succeeds { only_removes(old @activities, @activities, id) }

  if @runs.any((_, run) => run.activity == id) { fail Refusal.activity_in_use }
  @activities.retain((other, _) => other != id)
}
