// Refuses what comes too early or too late in a contest.
import calls
import ./state { Contest }

pub fn check_not_released(contest: Contest) {
  if contest.stage is :released {
    fail calls.invalid("The results have been released, so nothing can be changed.")
  }
}

pub fn check_entries_open(contest: Contest) {
  check_not_released(contest)
  if contest.stage is :shearing {
    fail calls.invalid("It's too late for that: shearing has started.")
  }
}

pub fn check_shearing(contest: Contest) {
  check_not_released(contest)
  if contest.stage is :entries_open { fail calls.invalid("Shearing hasn't started yet.") }
}
