// What the server saves, and the rules that it follows. Rows are held in memory, and each change is
// synced to a log on disk before the reply is sent.
import time { Date }
import server/members
import server/saved_state
import server/store
import ../share/profile { Profile }
import ./roles { Role }

pub type UserName = Text
  where not it.is_blank() and it.char_count() <= 100, "Enter a name of up to 100 characters."

pub data Actor { profile: Profile }

pub type State {
  pub names: store.Table<Text, UserName> = store.Table(),        // by user id
  pub actors: store.Table<Text, Actor> = store.Table(),          // by user id
  pub free_days: store.Table<(Text, Date), ()> = store.Table(),  // by actor id and day
}

pub State is store.Tables

pub fn State.free_days_of(self, actor_id: Str, first: Date, last: Date) -> List<Date> {
  @free_days.all().from((actor_id, first)).through((actor_id, last)).keys().map(key => key.1)
}

pub const database = saved_state.Database<State>.new()

// Users sign in with an email address that they've shown is theirs. Their session is in a cookie.
pub const store_options: saved_state.Options = saved_state.Options {
  members: members.Options {
    token_transport: :cookie,
    names: :confirmed_emails,
    top_role: Role.admin.rank(),  // so that an admin who leaves can be removed by another
  },
}

pub State is saved_state.Stored {
  keeps_members = true
  keeps_jobs = true
  staff_role = Role.director.rank()

  // This runs after every change, whichever mutation, job or sign-up made it. If a rule is broken,
  // nothing is saved.
  fn rules(before: State, after: State, edit tx: saved_state.Tx) {
    State { names, actors, free_days } = after

    only_own_name = names.all_changes(before.names, (member_id, _, _) => member_id == tx.user_id)
    tx.guard_rule(
      "only a director can set someone else's name",
      only_own_name or tx.role >= Role.director.rank(),
    )

    only_own_profile = actors.all_changes(before.actors, (id, _, _) => id == tx.user_id)
      and free_days.all_changes(before.free_days, (key, _, _) => key.0 == tx.user_id)
    kept_profiles =
      tx.keeps_rule("only an actor can change their profile or their free days", only_own_profile)
    proved require kept_profiles
  }
}
