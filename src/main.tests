// Scenes run the real main on a simulated network, disk and clock.
import server/scenarios
import ./helpers { joined }  // so that stet eval has it

// Starts the server and runs a scene.
pub fn play(scene: fn()) { play_with(main, scene) }

// The same, after `prepare` has had the data folder to itself.
pub fn play_after(prepare: concurrent fn(), scene: fn()) {
  play_with(() => {
    prepare()
    main()
  }, scene)
}

fn play_with(program: concurrent fn() -> u8, scene: fn()) {
  settings: [Str] = [
    "ADMIN_EMAIL=admin@example.com",
    "ADMIN_PASSWORD=a-password",
    "SMTP={scenarios.mail_relay_address("smtp")}",
    "MAIL_FROM=app@example.com",
    "SITE_URL=https://app.example",
  ]

  scenarios.run(program, settings: settings, scene)
}
