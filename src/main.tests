// Scenes run the real main on a simulated network, disk and clock.
import server/scenarios
import ./account { signed_in }  // so that stet eval has it
import ./roles { Role }

// Starts the server and runs a scene.
pub fn play(scene: fn()) {
  scenarios.run(main, settings: test_settings().map(it => it[..]), scene)
}

pub fn test_settings() -> List<Text> {
  [
    "ADMIN_EMAIL=admin@example.com",
    "ADMIN_PASSWORD=a-password",
    "SMTP={scenarios.mail_relay_address("smtp")}",
    "MAIL_FROM=app@example.com",
    "SITE_URL=https://app.example",
  ]
}

// No route renames someone who has joined, so this stands in for a later release that does. It
// calls everyone Renamed if it's started with RENAMER, which is a new admin's address.
pub fn main_with_renaming() -> u8 {
  rename_if_asked() catch _ { return 1 }
  main()
}

fn rename_if_asked() {
  with saved_state.Store = database.open(state.store_options) {
    members.add_admin_from_env_with(
      "RENAMER",
      "ADMIN_PASSWORD",
      database,
      Role.admin.rank(),
      (draft, _) => {
        for id in draft.state.names.all().keys() { draft.state.names.put(id, "Renamed") }
      },
    )
  }
}
