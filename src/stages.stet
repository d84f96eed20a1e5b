// Refuses what comes too early or too late in a contest.
import calls
import ./state { Contest }

pub fn check_not_released(contest: Contest) {
  if contest.stage is :released {
    fail calls.invalid("The results have been released, so nothing can be changed.")
  }
}
