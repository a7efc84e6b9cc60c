// Scenes run the real main on a simulated network, disk and clock.
import server/auth
import server/scenarios
import server/verbs { Verbs }
import ./mid_shoot { mid_shoot }  // so that stet eval has it

// Starts the server and runs a scene. Put any settings that the server needs here, as in "LIMIT=5".
pub fn play(scene: fn()) {
  settings: [Str] = [
    "ADMIN_EMAIL=producer@example.com",
    "ADMIN_PASSWORD=a-password",
    "SMTP={scenarios.mail_relay_address("smtp")}",
    "MAIL_FROM=app@example.com",
    "SITE_URL=https://app.example",
  ]

  scenarios.run(either_build, settings: settings, scene)
}

// `start(["BUILD=other"])` deploys a build that answers every call, but in a form that this build's
// page can't read. `start(["BUILD=this"])` comes back.
fn either_build() -> u8 {
  if Env.get("BUILD") != "other" { return main() }
  http.serve("127.0.0.1", scenarios.port, http.Config {}, auth.no_sign_in, http.json_errors, router => {
    router.read("POST /_calls/*", (_: http.Anyone) => http.json(200, `{"renamed":true}`))
  }) catch _ { return 1 }

  0
}
