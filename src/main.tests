// Scenes run the real main on a simulated network, disk and clock.
import random
import sim
import tasks
import server/scenarios { Call, wait }
import ./account { joined }  // so that stet eval has it

// Starts the server, with an admin and a simulated mail relay, and runs a scene.
pub fn play(scene: fn()) { play_with_admin("admin@example.com", scene) }

// If the address is "", no admin is added.
pub fn play_with_admin(email: Str, scene: fn()) {
  settings: [Str] = [
    "ADMIN_EMAIL={email}",
    "ADMIN_PASSWORD=a-password",
    "SMTP={scenarios.mail_relay_address("smtp")}",
    "MAIL_FROM=app@example.com",
    "SITE_URL=https://app.example",
  ]

  scenarios.run(main, settings: settings, scene)
}

// Sends calls at about the same moment, and says whether each was accepted. A scene is too long for
// one simulation to try many orders, so each seed has its own, and also holds some calls back a
// little.
pub fn race(seed: sim.Seed, rivals: [Call]) -> List<Bool> {
  var rng = random.new(seed)
  delays = List.filled_by(rivals.size, _ => 1ms * rng.below(3))
  statuses = simulate(only: [], () => tasks.map_index(rivals.size, i => {
    wait(delays[i])
    rivals[i].send().status()
  }))

  // A 500 would mean that only a rule stopped the loser, who then isn't told why.
  expect statuses.all(status => status is 200 | 400..=499)
  statuses.map(status => status == 200)
}
