// What the server saves, and the rules that every change has to follow. Rows are held in memory,
// and each change is synced to a log on disk before the reply is sent.
import server/members
import server/saved_state
import server/store
import ./family_rows { Relative }
import ./family_rules
import ./roles { Role }

pub type State {
  pub relatives: store.Table<Text, Relative> = store.Table(),  // by account id
}

pub State is store.Tables

pub const database = saved_state.Database<State>.new()

// People sign in with an email address that they've shown is theirs. Their session is in a cookie.
pub const store_options: saved_state.Options = saved_state.Options {
  members: members.Options {
    token_transport: :cookie,
    names: :confirmed_emails,
    top_role: Role.organizer.rank(),  // so that an organizer who leaves can be removed by another
  },
}

pub State is saved_state.Stored {
  keeps_members = true
  keeps_jobs = true
  staff_role = Role.organizer.rank()

  // This runs after every change, whichever mutation, job or sign-up made it. If a rule is broken,
  // nothing is saved.
  fn rules(before: State, after: State, edit tx: saved_state.Tx) {
    // A new table won't compile until it's listed here.
    State { relatives } = after
    is_organizer = roles.is_organizer(tx.role)

    only_own_details = relatives.all_changes(before.relatives, (id, was, now) => {
      id == tx.user_id and family_rules.may_do_to_themselves(was, now)
    })

    tx.guard_rule("only an organizer lets people in", is_organizer or only_own_details)
  }
}
