// Scenes run the real main on a simulated network, disk and clock.
import server/members
import server/scenarios
import ./roles { Role }
import ./helpers/users { joined }  // so that stet eval has it

fn scene_settings() -> List<Text> {
  [
    "ADMIN_EMAIL=admin@example.com",
    "ADMIN_PASSWORD=a-password",
    "SMTP={scenarios.mail_relay_address("smtp")}",
    "MAIL_FROM=app@example.com",
    "SITE_URL=https://app.example",
  ]
}

// Starts the server and runs a scene.
pub fn play(scene: fn()) {
  scenarios.run(main, settings: scene_settings().map(it => it[..]), scene)
}

// In this scene, `disable_as_before` can be called once.
pub fn play_with_old_data(scene: fn()) {
  scenarios.run(main_with_old_data, settings: scene_settings().map(it => it[..]), scene)
}

// Disables an actor and leaves their offers out, as earlier releases did.
pub fn disable_as_before(actor_id: Str) {
  scenarios.start(["DISABLED={actor_id}", "OLD_ADMIN=old@example.com"])
}

fn main_with_old_data() -> u8 {
  if Env.get("DISABLED") is some(id) {
    force_disabled(id) catch _ { return 1 }
  }

  main()
}

// No route can do this now, so it's done before the start, in a change that adds another admin.
fn force_disabled(id: Str) {
  with saved_state.Store = database.open(state.store_options) {
    members.add_admin_from_env_with(
      "OLD_ADMIN",
      "ADMIN_PASSWORD",
      database,
      Role.admin.rank(),
      (draft, _) => {
        members.disable(edit draft.tx, id, members.allowed_by_app(), database)
        draft.state.unlisted.put(id, ())
      },
    )
  }
}
