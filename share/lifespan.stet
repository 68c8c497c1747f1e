// What follows if several entries are about one person: when they were born, and whether any of the
// entries rule each other out.
import ./records { Entry, Years }

// ## Birth years

spec fn allows(years: Years, year: Int) -> Bool { years.earliest <= year <= years.latest }

spec fn all_allow(entries: [Entry], year: Int) -> Bool {
  every entry in entries { allows(entry.record.born, year) }
}

// Returns none if the entries have no year in common, or if there are no entries.
pub fn birth_years(entries: [Entry]) -> Years? {
  claim every year: Int {
    (result is some(years) and allows(years, year))
      == (not entries.is_empty() and all_allow(entries, year))
  }

  (oldest, youngest) = try extremes(entries)
  (earliest, latest) = (youngest.record.born.earliest, oldest.record.born.latest)
  if earliest <= latest { Years { earliest, latest } } else { none }
}

// The entry that needs the earliest birth, and the one that needs the latest. Between them they
// decide the overlap.
fn extremes(entries: [Entry]) -> (Entry, Entry)? {
  oldest = try entries.min_by(entry => entry.record.born.latest)
  youngest = try entries.max_by(entry => entry.record.born.earliest)
  (oldest, youngest)
}

// ## Impossible combinations

pub type Reason = no_birth_year | two_baptisms | one_census

// Two entries that can't be about the same person.
pub data Clash { key reason: Reason, first: Entry, second: Entry }

// One person could have all of these entries: some year of birth suits them all, and nobody is
// baptized twice or counted twice in a census.
pub spec fn is_possible(entries: [Entry]) -> Bool {
  (any year: Int { all_allow(entries, year) }) and every a in entries {
    every b in entries {
      a.number == b.number
        or a.record.kind != b.record.kind
        or a.record.kind is :marriage | :childs_baptism | :sponsor | :burial
        or (a.record.kind == :census and a.record.year != b.record.year)
    }
  }
}

// Gives one example for each reason that applies, since a badly mixed person may have dozens.
pub fn clashes(entries: [Entry]) -> List<Clash> {
  claim result.is_empty() == is_possible(entries)

  // A warning never blames an entry that isn't there, or a pair that could go together.
  claim every clash in result {
    entries.has(clash.first)
      and entries.has(clash.second)
      and not is_possible([clash.first, clash.second])
  }

  var found = List<Clash>()
  if birth_clash(entries) is some(clash) { found.push(clash) }
  if repeated(entries, :two_baptisms) is some(clash) { found.push(clash) }
  if repeated(entries, :one_census) is some(clash) { found.push(clash) }
  found
}

fn birth_clash(entries: [Entry]) -> Clash? {
  claim (result is none) == any year: Int { all_allow(entries, year) }

  (oldest, youngest) = try extremes(entries)
  if oldest.record.born.latest < youngest.record.born.earliest {
    return Clash { reason: :no_birth_year, first: oldest, second: youngest }
  }

  prove all_allow(entries, youngest.record.born.earliest)
  none
}

// Finds something that happens once in a life, and is there twice.
fn repeated(entries: [Entry], reason: Reason) -> Clash? {
  first = try entries.first_where(a => entries.any(b => is_repeat(reason, a, b)))
  second = try entries.first_where(b => is_repeat(reason, first, b))
  Clash { reason, first, second }
}

fn is_repeat(reason: Reason, first: Entry, second: Entry) -> Bool {
  (a, b) = (first.record, second.record)
  first.number != second.number and match reason {
    :no_birth_year => false
    :two_baptisms => a.kind == :baptism and b.kind == :baptism
    :one_census => a.kind == :census and b.kind == :census and a.year == b.year
  }
}

pub fn Clash.text(self) -> Text {
  (a, b) = (@first.number, @second.number)
  match @reason {
    :no_birth_year => "No year of birth fits. Entry {a} needs {@first.record.born.latest} or earlier, and entry {b} needs {@second.record.born.earliest} or later."
    :two_baptisms => "Entries {a} and {b} are both baptisms, and nobody is baptized twice."
    :one_census =>
      "Entries {a} and {b} are both in the {@first.record.year} census, which counts everyone once."
  }
}
