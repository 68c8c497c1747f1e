// Scenes run the real main on a simulated network, disk and clock.
import server/rate { Rate, Spent }
import server/scenarios
import ./account { joined }  // so that stet eval has it
import ./classes

// Starts the server and runs a scene.
pub fn play(scene: fn()) { scenarios.run(main, settings: test_settings(), scene) }

// Put any settings that the server needs here, as in "LIMIT=5".
fn test_settings() -> List<Text> {
  [
    "ADMIN_EMAIL=admin@example.com",
    "ADMIN_PASSWORD=a-password",
    "SMTP={scenarios.mail_relay_address("smtp")}",
    "MAIL_FROM=app@example.com",
    "SITE_URL=https://app.example",
  ]
}

// two_worlds tries more class codes than an account may, and a refusal for that would be the same
// in both worlds, whatever the real reply gave away. So its scenes are played by this.
pub fn play_unlimited(scene: fn()) {
  scenarios.run(main_unlimited, settings: test_settings(), scene)
}

// Each start gets a new Meter for the other limits, as main does by itself.
fn main_unlimited() -> u8 {
  with rate.Rates = rate.Meter.new() {
    with rate.Rates = UnlimitedJoining {} { main() }
  }
}

type UnlimitedJoining {}

UnlimitedJoining is rate.Rates {
  forward refund, left

  fn spend(self, limit: Rate, key: Str, n: Int) -> Spent {
    if limit.name == classes.tries_at_joining.name { return Spent { allowed: true } }
    Spent { allowed: rate.spend(limit, key, n) }
  }
}
