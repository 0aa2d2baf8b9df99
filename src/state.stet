// The stored data, and the rules that every change has to follow. The tables are private, so routes
// edit them only through changes.stet.
part changes

import error
import server/saved_state { Tx }
import server/store
import ./contest { Contest, Title, Minutes, TesterCount }

const max_contests_per_chair = 100

data ContestIndexes { chair: store.Index<Text> }

ContestIndexes is store.Indexes<Text, Contest> {
  fn add_keys(edit self, _id: Text, contest: Contest) { @chair.add(contest.chair_id) }
}

pub type State {
  contests: store.Table<Text, Contest, store.InMemory, ContestIndexes> = store.Table(),
}

pub State is store.Tables

pub const database = saved_state.Database<State>.new()

pub State is saved_state.Stored {
  keeps_members = true

  // This runs after every change. If a rule is broken, nothing is saved.
  fn rules(before: State, after: State, edit tx: Tx) {
    State { contests } = after  // A new table won't compile until it's listed here.

    by_chair = contests.all_changes(before.contests, (_, old_contest, new_contest) => {
      new_contest?.chair_id == tx.user_id
        and (old_contest is none or old_contest?.chair_id == tx.user_id)
    })

    kept_by_chair = tx.keeps_rule("only its chair changes a contest", by_chair)
    proved require kept_by_chair
  }
}
