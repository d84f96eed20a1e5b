// A final's shearers are exactly those who qualified, under the names and accounts that they had.
part of state

// ## As it's proved of every change

pub spec fn State.is_every_final_exact(self) -> Bool {
  every final_id: Text, id: Text {
    if @finals.row(final_id) is some(final) {
      match @entries.row((final_id, id)) {
        some(entry) => final.is_finalist(id)
          and final.qualifiers.get(id) is some(qualifier)
          and entry.name == qualifier.name
          and entry.user_id == qualifier.user_id
        none => not final.is_finalist(id)
      }
    }
  }
}

pub proof fn new_state_is_exact() { claim State {}.is_every_final_exact() }

// ## As it's checked before a change is saved

// It's true of any contest that isn't a final.
fn State.has_just_its_finalists(self, contest_id: Str) -> Bool {
  final = @finals.get(contest_id) else return true
  is_open = not @has_started(contest_id)
  var finalists = 0, accounts = 0
  for id, qualifier in final.qualifiers {
    job = if qualifier.user_id is some(user_id) { @job_of(contest_id, user_id) } else { none }
    if final.is_finalist(id) {
      entry = @entries.get((contest_id, id)) else return false
      if entry.name != qualifier.name or entry.user_id != qualifier.user_id { return false }
      if qualifier.user_id is not none and job != :shearer { return false }
      finalists += 1
      if job is not none { accounts += 1 }
    } else if is_open and job is not none and not final.scratched.has(id) {
      return false  // A reserve has to be free to come in.
    }
  }

  shearer_posts = @posts.all().under(contest_id).values().count(post => post.job is :shearer)
  @entries.count_under(contest_id) == finalists and shearer_posts == accounts
}
