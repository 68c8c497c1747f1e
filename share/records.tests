// ## Records for any test to use

pub fn record(kind: Kind, year: Year, earliest: Year, latest: Year) -> Record {
  Record { kind, year, name: "Mary", place: "", details: "", born: Years { earliest, latest } }
}

// These all allow the same years of birth, so any number of them can be one person's.
pub fn wedding(year: Year) -> Record { record(:marriage, year, 1830, 1840) }

// ## What reads alike
// The claims about toss-ups and copies take `reading` on trust, so these say what it does.

// What counts in a text. Each can be typed in two ways.
table Sign | one_way: Str | other_way: Str {
  a        | "a"          | "A"
  a_fada   | "á"          | "A\u{301}"
  s        | "s"          | "S"
  s_dot    | "ṡ"          | "Ṡ"
  one      | "1"          | "1"
  five     | "5"          | "5"
  half     | "½"          | "½"
  pound    | "£"          | "£"
  plus     | "+"          | "+"
}

// What counts for nothing.
table Filler | text: Str {
  nothing    | ""
  space      | " "
  wide_gap   | " \u{a0}\t"
  new_line   | "\r\n"
  unseen     | "\u{200b}\u{ad}"
  comma      | ", "
  period     | "."
  dashes     | "-–—"
  brackets   | "(?)"
  quotes     | "\"“”"
  apostrophe | "'’"
  look_alike | "ʼ`´"
}

data Stroke { sign: Sign, is_other_way: Bool, then: Filler }
data Typing { first: Filler, strokes: List<Stroke> } where strokes.size <= 4

fn Typing.signs(self) -> List<Sign> { @strokes.map(it => it.sign) }

fn Typing.text(self) -> Text {
  typed = @strokes.map(it => {
    "{if it.is_other_way { it.sign.other_way } else { it.sign.one_way }}{it.then.text}"
  })

  "{@first.text}{typed.join("")}"
}

fn Typing.bare(self) -> Text { @signs().map(it => it.one_way).join("") }

// A name can't be blank, so each begins with "Mary".
fn census(name: Str, place: Str, details: Str) -> Reading {
  Record {
    ..record(:census, 1901, 1850, 1855),
    name: Name("Mary{name}"),
    place: Place(place),
    details: Note(details),
  }.reading()
}

test "an entry reads the same whatever its case, spaces and punctuation" (
  name: Typing,
  place: Typing,
  details: Typing,
) {
  expect census(name.text(), place.text(), details.text())
    == census(name.bare(), place.bare(), details.bare())
}

test "any other difference in a name, a place or a wording tells two entries apart" (
  one: Typing,
  other: Typing,
) {
  are_alike = one.signs() == other.signs()
  expect (census(one.text(), "", "") == census(other.text(), "", "")) == are_alike
  expect (census("", one.text(), "") == census("", other.text(), "")) == are_alike
  expect (census("", "", one.text()) == census("", "", other.text())) == are_alike
}

test "no two signs read alike, and none is dropped" {
  for one in Sign.all {
    reading = census("", "", one.one_way)
    expect reading != census("", "", "")
    expect Sign.all.filter(other => census("", "", other.other_way) == reading) == [one]
  }
}

test "each name, place and wording is compared with its counterpart" {
  expect census(" Shea", "Kenmare", "") != census("", "Shea, Kenmare", "")
  expect census("", "Kenmare", "Wife") != census("", "", "Kenmare. Wife")
}
