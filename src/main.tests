// Scenes run the real main on a simulated network, disk and clock. Each feature has its own file of
// them.
import server/scenarios
import ./users { joined }  // so that stet eval has it

// Put any settings that the server needs here, as in "LIMIT=5".
pub fn scene_settings() -> List<Text> {
  [
    "ADMIN_EMAIL=admin@example.com",
    "ADMIN_PASSWORD=a-password",
    "SMTP={scenarios.mail_relay_address("smtp")}",
    "MAIL_FROM=app@example.com",
    "SITE_URL=https://app.example",
  ]
}

// Starts the server and runs a scene.
pub fn play(scene: fn()) { scenarios.run(main, settings: scene_settings(), scene) }
