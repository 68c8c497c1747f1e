// Scenes run the real main on a simulated network, disk and clock.
import test_tabs { css }
import server/rate { Rate, Spent }
import server/scenarios { TestClient, anonymous, checkpoint }
import ./classes
import ./reset
import ./results
import ./sample
import ./stages
import ./work
import ./scenes/classrooms { Classroom }
import ./scenes/groupings { sample_100 }
import ./scenes/students { sort_and_submit }
import ./scenes/users { joined, mailed_code, signed_in }  // `joined` is here for stet eval.

// Starts the server and runs a scene.
pub fn play(scene: fn()) { scenarios.run(main, settings: test_settings(), scene) }

fn test_settings() -> List<Text> {
  [
    "ADMIN_EMAIL=admin@example.com",
    "ADMIN_PASSWORD=a-password",
    "SMTP={scenarios.mail_relay_address("smtp")}",
    "MAIL_FROM=app@example.com",
    "SITE_URL=https://app.example",
  ]
}

// two_worlds tries more class codes than an account may, and a refusal for that would be the same
// in both worlds, whatever the real reply gave away. So its scenes are played by this.
pub fn play_unlimited(scene: fn()) {
  scenarios.run(main_unlimited, settings: test_settings(), scene)
}

// Each start gets a new Meter for the other limits, as main does by itself.
fn main_unlimited() -> u8 {
  with rate.Rates = rate.Meter.new() {
    with rate.Rates = UnlimitedJoining {} { main() }
  }
}

type UnlimitedJoining {}

UnlimitedJoining is rate.Rates {
  forward refund, left

  fn spend(self, limit: Rate, key: Str, n: Int) -> Spent {
    if limit.name == classes.tries_at_joining.name { return Spent { allowed: true } }
    Spent { allowed: rate.spend(limit, key, n) }
  }
}

// ## Data from an earlier release

// Starts the server on the files that an earlier release saved, and runs a scene.
fn play_on(saved: [(Str, [u8])], scene: fn()) {
  paths = saved.map(it => "data/{it.0}")
  files = List<(Str, [u8])>.filled_by(saved.size, i => (paths[i], saved[i].1))
  scenarios.run(main, settings: test_settings(), files: files, scene)
}

// A scene doesn't hash passwords as a real server does, so they have to choose theirs again.
fn returning(name: Str) -> TestClient {
  since = checkpoint()
  anonymous().send(Server.reset.send_link("{name}@example.com"))
  anonymous().send(Server.reset.set_password(mailed_code(name, since), "a-password"))
  signed_in(name)
}

// The last release that had only three kinds of entry wrote these files. The admin had opened the
// sample, and Ann had sorted it rightly, but hadn't handed in.
const before_burials = embed "../test/saved_before_burials/"

test "work that an earlier release saved keeps its entries, its people and its mark"
    with scenarios, test_tabs {
  play_on(before_burials, () => {
    tab = returning("ann").open_tab("/")
    tab.click(sample.details.title)
    groups = ["A", "B", "C", "D", "E"].map(
      letter => tab.texts(css("[aria-label='Person {letter}'] .entry-number")).join(" ")
    )
    expect groups == sample_100.map(group => group.map(number => "{number}").join(" "))
    expect tab.texts(css("[aria-label='Person D'] .kind"))
      == ["Baptism 1860", "Marriage 1882", "Census 1901", "Census 1911"]
    expect tab.count(css(".warning-line")) == 0
    lines = tab.texts(css(".extent"))
    expect lines[0] == "Last known alive in 1911, aged 59 to 60"
    expect lines[2] == "Last known alive in 1857, aged 0"

    tab.click("Hand in")
    tab.click("Hand it in")
    expect tab.texts(css(".score strong")) == ["100%"]
  })
}

// The last release in which a space told two entries apart wrote these. The admin had opened an
// exercise whose censuses differ only by one, and Ann had handed it in for 100%.
const with_a_toss_up = embed "../test/saved_with_a_toss_up/"

test "an exercise that an earlier release opened carries on, though it couldn't open now"
    with scenarios {
  play_on(with_a_toss_up, () => {
    (tutor, ann) = (returning("admin"), returning("ann"))
    class = ann.send(Server.classes.mine())[0]
    id = class.exercises[0].id
    expect class.exercises[0].stage is :open
    page = ann.send(Server.work.mine(id))
    expect page.records.map(it => "{it.year} {it.details}")
      == ["1851 ", "1854 ", "1901 Wife, aged 50.", "1901 Wife,aged 50."]
    expect page.feedback?.percent == 100

    room = Classroom { tutor, id: class.id }
    sort_and_submit(room.enroll("Bo"), id, [[1, 4], [2, 3]])
    room.tutor.send(Server.stages.close(id))
    expect ann.send(Server.results.of_class(id)).standings.map(it => it.percent) == [100, 0]
  })
}
