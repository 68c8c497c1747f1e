// What an entry says. A form shows the message after each `where`.
import ./text_keys

pub type Year = Int where 1600 <= it <= 2000, "Enter a year from 1600 to 2000."

pub type Name = Text
  where not it.is_blank() and it.char_count() <= 80, "Enter a name of up to 80 characters."

pub type Place = Text where it.char_count() <= 80, "Keep the place to 80 characters."
pub type Note = Text where it.char_count() <= 600, "Keep this to 600 characters."

// Both ends are included.
pub data Years { earliest: Year, latest: Year }
  where earliest <= latest, "The earliest year of birth can't be after the latest."

pub fn Years.text(self) -> Text {
  if @earliest == @latest { "{@earliest}" } else { "{@earliest}–{@latest}" }
}

// The entries of one year are numbered in this order, so saved exercises depend on it.
pub table Kind   | label: Str {
  baptism        | "Baptism"
  marriage       | "Marriage"
  census         | "Census"
  childs_baptism | "Child's baptism"     // The person is a parent.
  sponsor        | "Sponsor or witness"  // This is at someone else's baptism or wedding.
  burial         | "Burial"
}

pub data Record { kind: Kind, year: Year, name: Name, place: Place, details: Note, born: Years }
  where kind != :childs_baptism or born.latest + 12 <= year,
    "A parent must be born at least 12 years before the baptism.",
    born.latest <= year, "Nobody can be born after the entry about them was written."

// The age that they reach in the record's year.
pub fn Record.age_text(self) -> Text {
  (least, most) = (@year - @born.latest, @year - @born.earliest)
  if least == most { "{least}" } else { "{least} to {most}" }
}

// All that a record tells a student, which its case, spaces and punctuation are no part of.
pub data Reading { kind: Kind, year: Year, wording: List<Text>, born: Years }

pub fn Record.reading(self) -> Reading {
  Record { kind, year, name, place, details, born } = self
  wording: List<Text> = [
    text_keys.of_wording(name),
    text_keys.of_wording(place),
    text_keys.of_wording(details),
  ]

  Reading { kind, year, wording, born }
}

// A record with the number that the class knows it by. Numbers start at 1.
pub data Entry { key number: Int, record: Record }

pub fn Entry.is_among(self, records: [Record]) -> Bool {
  1 <= @number <= records.size and records[@number - 1] == @record
}

pub fn numbered(records: [Record]) -> List<Entry> {
  List.filled_by(records.size, i => Entry { number: i + 1, record: records[i] })
}

// `owners` says whom each record belongs to, if anyone. Pass none for the entries that are
// nobody's.
pub fn owned_by(records: [Record], owners: [Int?], owner: Int?) -> List<Entry> {
  require owners.size == records.size
  claim every entry: Entry {
    result.has(entry)
      == (1 <= entry.number <= records.size
        and owners[entry.number - 1] == owner
        and records[entry.number - 1] == entry.record)
  }

  numbered(records).filter(entry => owners[entry.number - 1] == owner)
}
