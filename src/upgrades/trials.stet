// An upgrade can make two names of a language match, and `State.rules` doesn't see that. So as the
// server starts, it takes each tester off any puzzle whose language they turn out to have declared.
part of state

pub fn State.contests_with_known_language_trials(self) -> List<Text> {
  claim every key: (Text, Text, Text) {
    if @is_known_language_trial(key) { result.has(key.0) }
  }

  ids = @contests.all().keys()
  found = ids.filter(id => not @known_language_trials(id).is_empty())
  prove every key: (Text, Text, Text) {
    if @is_known_language_trial(key) { ids.has(key.0) }
  }

  found
}

spec fn State.is_known_language_trial(self, key: (Text, Text, Text)) -> Bool {
  @phase_of(key.0) == :testing
    and @trials.row(key) is some(:assigned | :removed)
    and @knows_language(key.0, key.1, key.2)
}

fn State.known_language_trials(self, contest_id: Str) -> List<(Text, Text, Text)> {
  claim every key: (Text, Text, Text) {
    if key.0 == contest_id and @is_known_language_trial(key) { result.has(key) }
  }

  if @phase_of(contest_id) != :testing { return [] }
  @trials.keys_in(:under(contest_id))
    .filter(key => @trials.get(key) != :withdrawn and @knows_language(key.0, key.1, key.2))
}

// Treats a tester who knows their puzzle's language as if they'd declared it late.
pub fn State.enforce_declarations(edit self, contest_id: Str) {
  claim if @phase_of(contest_id) == :testing {
    every key: (Text, Text, Text) {
      if key.0 == contest_id and @trials.row(key) is some(:assigned | :removed) {
        not @knows_language(contest_id, key.1, key.2)
      }
    }
  }

  // Every other result stays as it was.
  claim every key: (Text, Text, Text) {
    identical(@sheets.row(key), (old @sheets).row(key))
      or (@sheets.row(key) is none
        and @phase_of(key.0) == :testing
        and @knows_language(key.0, key.1, key.2))
  }

  claim every id: Text {
    if @differs_in(old self, id) { id == contest_id }
  }

  found = @known_language_trials(contest_id)
  for (_, puzzle_id, tester_id) in found {
    prove @phase_of(contest_id) == :testing and @knows_language(contest_id, puzzle_id, tester_id)
    @withdraw(contest_id, puzzle_id, tester_id)
  }

  @assign_testers(contest_id)
}
