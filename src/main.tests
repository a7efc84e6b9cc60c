// Scenes run the real main on a simulated network, disk and clock.
import server/scenarios
import server/verbs { Verbs }
import ./mid_shoot { mid_shoot }  // so that stet eval has it
import ./account

// Starts the server and runs a scene. Put any settings that the server needs here, as in "LIMIT=5".
pub fn play(scene: fn()) {
  settings: [Str] = [
    "ADMIN_EMAIL=producer@example.com",
    "ADMIN_PASSWORD=a-password",
    "SMTP={scenarios.mail_relay_address("smtp")}",
    "MAIL_FROM=app@example.com",
    "SITE_URL=https://app.example",
  ]

  scenarios.run(either_build, settings: settings, scene)
}

// `start(["BUILD=other"])` deploys another build on the same data, and "BUILD=this" comes back.
fn either_build() -> u8 {
  if Env.get("BUILD") != "other" { return main() }
  serve_other_build() catch _ { return 1 }
  0
}

// It has the same accounts. This build's page can't read its first screen, and the rest have gone.
fn serve_other_build() {
  with saved_state.Store = database.open(state.store_options) {
    http.serve(
      "127.0.0.1",
      scenarios.port,
      routes.config(),
      routes.identify,
      backend.error_response,
      store: database.upkeep(),
      router => {
        account.add_routes(edit router)
        router.read("POST /_calls/board/home", (_: http.Anyone) => http.json(200, `{"new":1}`))
      },
    )
  }
}
