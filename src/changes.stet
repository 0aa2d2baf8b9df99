// Every change that a member can make. Each is made as `tx.user_id`, which a route can't set.
part of state

// Returns the new contest's id.
pub fn State.create_contest(
  edit self,
  edit tx: Tx,
  title: Title,
  minutes: Minutes,
  testers_per_puzzle: TesterCount,
) -> Text {
  if @contests.count_by(it => it.chair, tx.user_id) >= max_contests_per_chair {
    fail error.conflict("You chair too many contests.", code: "too_many_contests")
  }

  id = tx.new_id()
  @contests.insert(id, Contest { chair_id: tx.user_id, title, minutes, testers_per_puzzle })
  id
}
