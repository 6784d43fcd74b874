// Scenes run the real main on a simulated network, disk and clock.
import server/scenarios

// allow(unread): It's here so that `stet eval` has it.
import ./helpers/accounts { joined }

// Starts the server and runs a scene.
pub fn play(scene: fn()) { play_on([], scene) }

// `saved` has the files that are in the data folder from the start. Put any settings that the
// server needs here.
pub fn play_on(saved: [(Str, [u8])], scene: fn()) {
  settings: [Str] = [
    "ADMIN_EMAIL=tamar@example.com",
    "ADMIN_PASSWORD=a-password",
    "SMTP={scenarios.mail_relay_address("smtp")}",
    "MAIL_FROM=app@example.com",
    "SITE_URL=https://app.example",
  ]

  paths = saved.map(((name, _)) => Text("data/{name}"))
  files = List.filled_by(saved.size, i => (paths[i][..], saved[i].1))
  scenarios.run(main, settings: settings, files: files, scene)
}
