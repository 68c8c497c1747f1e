// Scenes run the real main on a simulated network, disk and clock.
import test_tabs { css }
import server/rate { Rate, Spent }
import server/scenarios { anonymous, checkpoint }
import ./account { joined, mailed_code, signed_in }  // `joined` is here so that stet eval has it.
import ./classes
import ./reset
import ./sample

// Starts the server and runs a scene.
pub fn play(scene: fn()) { scenarios.run(main, settings: test_settings(), scene) }

// Put any settings that the server needs here, as in "LIMIT=5".
fn test_settings() -> List<Text> {
  [
    "ADMIN_EMAIL=admin@example.com",
    "ADMIN_PASSWORD=a-password",
    "SMTP={scenarios.mail_relay_address("smtp")}",
    "MAIL_FROM=app@example.com",
    "SITE_URL=https://app.example",
  ]
}

// two_worlds tries more class codes than an account may, and a refusal for that would be the same
// in both worlds, whatever the real reply gave away. So its scenes are played by this.
pub fn play_unlimited(scene: fn()) {
  scenarios.run(main_unlimited, settings: test_settings(), scene)
}

// Each start gets a new Meter for the other limits, as main does by itself.
fn main_unlimited() -> u8 {
  with rate.Rates = rate.Meter.new() {
    with rate.Rates = UnlimitedJoining {} { main() }
  }
}

type UnlimitedJoining {}

UnlimitedJoining is rate.Rates {
  forward refund, left

  fn spend(self, limit: Rate, key: Str, n: Int) -> Spent {
    if limit.name == classes.tries_at_joining.name { return Spent { allowed: true } }
    Spent { allowed: rate.spend(limit, key, n) }
  }
}

// ## Data from an earlier release

// The last release that had only three kinds of entry wrote these files. The admin had opened the
// sample, and Ann had sorted it rightly, but hadn't handed in.
const old_start: [u8] = embed "../test/old_data/state.0"
const old_journal: [u8] = embed "../test/old_data/state.1"
const old_end: [u8] = embed "../test/old_data/state.end"

test "work that an earlier release saved keeps its entries, its people and its mark"
    with scenarios, test_tabs {
  files: List<(Str, [u8])> = [
    ("data/state.0", old_start),
    ("data/state.1", old_journal),
    ("data/state.end", old_end),
  ]
  scenarios.run(main, settings: test_settings(), files: files, () => {
    // A scene doesn't hash passwords as a real server does, so Ann has to choose hers again.
    since = checkpoint()
    anonymous().send(Server.reset.send_link("ann@example.com"))
    anonymous().send(Server.reset.set_password(mailed_code("ann", since), "a-password"))

    tab = signed_in("ann").open_tab("/")
    tab.click(sample.details.title)
    groups = ["A", "B", "C", "D", "E"].map(
      letter => tab.texts(css("[aria-label='Person {letter}'] .entry-number")).join(" ")
    )
    expect groups == ["1 5 7 12 15", "2 9 13", "3", "4 6 11 16", "8 10 14"]
    expect tab.texts(css("[aria-label='Person D'] .kind"))
      == ["Baptism 1860", "Marriage 1882", "Census 1901", "Census 1911"]
    expect tab.count(css(".warning-line")) == 0
    lines = tab.texts(css(".extent"))
    expect lines[0] == "Last known alive in 1911, aged 59 to 60"
    expect lines[2] == "Last known alive in 1857, aged 0"

    tab.click("Hand in")
    tab.click("Hand it in")
    expect tab.texts(css(".score strong")) == ["100%"]
  })
}
