// Scenes run the real main on a simulated network, disk and clock.
import server/scenarios { kill, start, wait, write_file }
import ./account { joined }  // so that stet eval has it

// Starts the server and runs a scene. `stet eval` only finds this if it takes nothing else.
pub fn play(scene: fn()) { run_scene(autostart: true, scene) }

// The same for a scene that starts the server itself, on this data file.
pub fn play_on_data(saved: [u8], scene: fn()) {
  run_scene(autostart: false, () => {
    write_file("data/state.1", saved)
    scene()
  })
}

// Put any settings that the server needs here, as in "LIMIT=5".
fn run_scene(autostart: Bool, scene: fn()) {
  settings: [Str] = [
    "ADMIN_EMAIL=admin@example.com",
    "ADMIN_PASSWORD=a-password",
    "SMTP={scenarios.mail_relay_address("smtp")}",
    "MAIL_FROM=app@example.com",
    "SITE_URL=https://app.example",
  ]

  scenarios.run(main, autostart: autostart, settings: settings, scene)
}

// Lets days pass with the server off, which is quick, and also tests a restart.
pub fn skip_days(count: Int) {
  kill()
  wait(24h * count)
  start([])
}
