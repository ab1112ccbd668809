// Scenes run the real main on a simulated network, disk and clock.
import tzdata
import server/rules
import server/scenarios
import ./helpers { joined }  // so that stet eval has it

// Put any settings that the server needs here, as in "LIMIT=5".
fn usual_settings() -> List<Text> {
  [
    "ADMIN_EMAIL=admin@example.com",
    "ADMIN_PASSWORD=a-password",
    "SMTP={scenarios.mail_relay_address("smtp")}",
    "MAIL_FROM=app@example.com",
    "SITE_URL=https://app.example",
  ]
}

// Starts the server and runs a scene.
pub fn play(scene: fn()) { scenarios.run(main, settings: usual_settings(), scene) }

pub fn play_in(time_zone: Str, scene: fn()) {
  zone_file = tzdata.tzif(time_zone) else panic("that isn't a time zone")
  scenarios.run(
    main,
    settings: usual_settings() + ["TZ={time_zone}"],
    files: [("/usr/share/zoneinfo/{time_zone}", zone_file)],
    scene,
  )
}

// In this scene, each start forgets who sent the open invitations, as older releases did.
pub fn play_forgetting_inviters(scene: fn()) {
  scenarios.run(forget_inviters_and_serve, settings: usual_settings(), scene)
}

fn forget_inviters_and_serve() -> u8 {
  with saved_state.Store = database.open(state.store_options) {
    database.change(rules.no_caller(), (db, _) => db.inviters.clear())
    database.close()
  } catch e {
    panic("{e}")
  }

  main()
}
