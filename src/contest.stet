// A contest, which is one round of trials and the paper that comes of it.
import ./languages { Languages }

pub type Title = Text where not it.is_blank() and it.size <= 200, "must be 1 to 200 bytes of text"

// A contest's length or a tester's time, of up to a week.
pub type Minutes = Int where 1 <= it <= 10_080

// It takes two testers to share a wrong answer.
pub type TesterCount = Int where 2 <= it <= 10

pub type Phase = collecting | testing | closed

pub data Contest {
  chair_id: Text,
  title: Title,
  minutes: Minutes,
  testers_per_puzzle: TesterCount,
  phase: Phase = :collecting,
}

// A member of a contest. The chair is one too. `known` is none until they've declared their
// languages, and till then they test nothing.
pub data Writer { name: Text, known: Frozen<Languages>? = none }
