// What the server saves, and the rules that every change has to follow.
import time
import server/members
import server/saved_state
import server/store
import ../share/roles { Role }
import ../share/words { Name }

pub data Meet { name: Name, date: time.Date }

pub type State {
  // By user id. These are shown to others, and email addresses aren't.
  pub names: store.Table<Text, Name> = store.Table(),
  pub meets: store.Table<Int, Meet> = store.Table(),  // numbered from 1
}

pub State is store.Tables

pub const database = saved_state.Database<State>.new()

// Users sign in with an email address that they've shown is theirs. Their session is in a cookie.
pub const store_options: saved_state.Options = saved_state.Options {
  members: members.Options {
    token_transport: :cookie,
    names: :confirmed_emails,
    top_role: Role.referee.rank,  // so that a referee who leaves can be removed by another
  },
}

pub State is saved_state.Stored {
  keeps_members = true
  keeps_jobs = true
  staff_role = Role.referee.rank

  // This runs after every change, whichever mutation made it. If a rule is broken, nothing is
  // saved. state.tests breaks each of them on purpose.
  fn rules(before: State, after: State, edit tx: saved_state.Tx) {
    State { names, meets } = after
    is_referee = tx.role >= Role.referee.rank

    only_own_name = names.all_changes(before.names, (member_id, _, _) => member_id == tx.user_id)
    tx.guard_rule("only the referee can set someone else's name", only_own_name or is_referee)

    referee_sets_up = meets.all_changes(before.meets, (_, _, _) => is_referee)
    kept_setup = tx.keeps_rule("only the referee sets up a meet", referee_sets_up)
    proved require kept_setup
  }
}
