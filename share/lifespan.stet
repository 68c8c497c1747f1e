// What follows if several entries are about one person: when they were born, whether any of the
// entries rule each other out, and how far their life goes.
import ./records { Entry, Kind, Record, Years }

// ## Birth years

spec fn allows(years: Years, year: Int) -> Bool { years.earliest <= year <= years.latest }

spec fn all_allow(entries: [Entry], year: Int) -> Bool {
  every entry in entries { allows(entry.record.born, year) }
}

// Returns none if the entries have no year in common, or if there are no entries.
pub fn birth_years(entries: [Entry]) -> Years? {
  claim every year: Int {
    (result is some(years) and allows(years, year))
      == (not entries.is_empty() and all_allow(entries, year))
  }

  (oldest, youngest) = try extremes(entries)
  (earliest, latest) = (youngest.record.born.earliest, oldest.record.born.latest)
  if earliest <= latest { Years { earliest, latest } } else { none }
}

// The entry that needs the earliest birth, and the one that needs the latest. Between them they
// decide the overlap.
fn extremes(entries: [Entry]) -> (Entry, Entry)? {
  oldest = try entries.min_by(entry => entry.record.born.latest)
  youngest = try entries.max_by(entry => entry.record.born.earliest)
  (oldest, youngest)
}

// ## Impossible combinations

// A person's warnings come in this order.
pub type Reason = no_birth_year | two_baptisms | one_census | two_burials | after_burial

// Two entries that can't be about the same person.
pub data Clash { key reason: Reason, first: Entry, second: Entry }

// One person could have all of these entries: some year of birth suits them all, and nobody is
// baptized twice, counted twice in a census, buried twice or alive after their burial.
pub spec fn is_possible(entries: [Entry]) -> Bool {
  (any year: Int { all_allow(entries, year) }) and every a in entries {
    every b in entries {
      not (are_both(:baptism, a, b) and a.number != b.number)
        and not (are_both(:census, a, b)
          and a.number != b.number
          and a.record.year == b.record.year)
        and not (are_both(:burial, a, b) and a != b)
        and not outlives(a, b)
    }
  }
}

spec fn are_both(kind: Kind, a: Entry, b: Entry) -> Bool {
  a.record.kind == kind and b.record.kind == kind
}

spec fn shows_alive(entry: Entry, year: Int) -> Bool {
  entry.record.year == if entry.record.kind == :childs_baptism { year + 1 } else { year }
}

spec fn outlives(entry: Entry, burial: Entry) -> Bool {
  burial.record.kind == :burial
    and entry.record.kind != :burial
    and entry.record.year > burial.record.year
    and not shows_alive(entry, burial.record.year)
}

// Gives one example for each reason that applies, since a badly mixed person may have dozens.
pub fn clashes(entries: [Entry]) -> List<Clash> {
  claim result.is_empty() == is_possible(entries)

  // A warning never blames an entry that isn't there, or a pair that could go together.
  claim every clash in result {
    entries.has(clash.first)
      and entries.has(clash.second)
      and not is_possible([clash.first, clash.second])
  }

  claim every i in 1..result.size { Int(result[i - 1].reason) < Int(result[i].reason) }

  // Each warning about a burial is given exactly when it applies, and names the lowest numbers.
  claim result.any(clash => clash.reason == :two_burials) == any a in entries {
    any b in entries { are_both(:burial, a, b) and a != b }
  }

  claim every clash in result {
    if clash.reason == :two_burials {
      is_first_burial(entries, clash.first)
        and clash.second.record.kind == :burial
        and clash.second != clash.first
        and every it in entries {
          if it.record.kind == :burial and it != clash.first { clash.second.number <= it.number }
        }
    }
  }

  claim if first_burial(entries) is some(burial) {
    result.any(clash => clash.reason == :after_burial) == any it in entries { outlives(it, burial) }
  }

  claim every clash in result {
    if clash.reason == :after_burial {
      is_first_burial(entries, clash.first)
        and outlives(clash.second, clash.first)
        and every it in entries {
          if outlives(it, clash.first) { clash.second.number <= it.number }
        }
    }
  }

  var found = List<Clash>()
  if birth_clash(entries) is some(clash) { found.push(clash) }
  if repeated(entries, :two_baptisms) is some(clash) { found.push(clash) }
  if repeated(entries, :one_census) is some(clash) { found.push(clash) }
  if second_burial(entries) is some(clash) { found.push(clash) }
  if life_after_burial(entries) is some(clash) { found.push(clash) }
  found
}

// They get no warning.
pub fn can_be_one_person(entries: [Entry]) -> Bool {
  claim result == is_possible(entries)

  clashes(entries).is_empty()
}

fn birth_clash(entries: [Entry]) -> Clash? {
  claim (result is none) == any year: Int { all_allow(entries, year) }

  (oldest, youngest) = try extremes(entries)
  if oldest.record.born.latest < youngest.record.born.earliest {
    return Clash { reason: :no_birth_year, first: oldest, second: youngest }
  }

  prove all_allow(entries, youngest.record.born.earliest)
  none
}

// Finds something that happens once in a life, and is there twice.
fn repeated(entries: [Entry], reason: Reason) -> Clash? {
  first = try entries.first_where(a => entries.any(b => is_repeat(reason, a, b)))
  second = try entries.first_where(b => is_repeat(reason, first, b))
  Clash { reason, first, second }
}

fn is_repeat(reason: Reason, first: Entry, second: Entry) -> Bool {
  (a, b) = (first.record, second.record)
  first.number != second.number and match reason {
    :no_birth_year | :two_burials | :after_burial => false
    :two_baptisms => a.kind == :baptism and b.kind == :baptism
    :one_census => a.kind == :census and b.kind == :census and a.year == b.year
  }
}

fn second_burial(entries: [Entry]) -> Clash? {
  first = try first_burial(entries)
  others = entries.filter(it => it.record.kind is :burial and it != first)
  Clash { reason: :two_burials, first, second: try others.min_by(it => it.number) }
}

fn life_after_burial(entries: [Entry]) -> Clash? {
  first = try first_burial(entries)
  later = entries.filter(
    it => it.record.kind is not :burial and year_alive(it.record) > first.record.year
  )
  Clash { reason: :after_burial, first, second: try later.min_by(it => it.number) }
}

fn first_burial(entries: [Entry]) -> Entry? {
  claim match result {
    some(burial) => entries.has(burial) and is_first_burial(entries, burial)
    none => every it in entries { it.record.kind != :burial }
  }

  entries.filter(it => it.record.kind is :burial).min_by(it => it.number)
}

spec fn is_first_burial(entries: [Entry], burial: Entry) -> Bool {
  burial.record.kind == :burial and every it in entries {
    if it.record.kind == :burial { burial.number <= it.number }
  }
}

// A parent may die before their child is baptized.
fn year_alive(record: Record) -> Int {
  if record.kind is :childs_baptism { record.year - 1 } else { record.year }
}

pub fn Clash.text(self) -> Text {
  (a, b) = (@first.number, @second.number)
  match @reason {
    :no_birth_year => "No year of birth fits. Entry {a} needs {@first.record.born.latest} or earlier, and entry {b} needs {@second.record.born.earliest} or later."
    :two_baptisms => "Entries {a} and {b} are both baptisms, and nobody is baptized twice."
    :one_census =>
      "Entries {a} and {b} are both in the {@first.record.year} census, which counts everyone once."
    :two_burials => "Entries {a} and {b} are both burials, and nobody is buried twice."
    :after_burial => "Entry {b} is from {@second.record.year}, but entry {a} has them buried in {@first.record.year}."
  }
}

// ## How far a life goes

// From someone's birth to their burial, or else to the last year that they're known to be alive in.
pub data Extent { born: Years, year: Int, is_buried: Bool }

// Returns none if the person is impossible, or has no entries.
pub fn extent(entries: [Entry]) -> Extent? {
  claim (result is none) == (entries.is_empty() or not is_possible(entries))
  claim if result is some(life) {
    life.born == birth_years(entries)
      and life.born.latest <= life.year
      and life.is_buried == (any it in entries { it.record.kind == :burial })
      and (every it in entries {
        if it.record.kind == :burial { life.year == it.record.year }
      })
      and (any it in entries { shows_alive(it, life.year) })
      and every it in entries {
        every year: Int {
          if shows_alive(it, year) { year <= life.year }
        }
      }
  }

  if not can_be_one_person(entries) { return none }

  // Nothing shows a possible person alive after their burial, so that gives the last year too.
  last = try entries.max_by(it => year_alive(it.record))
  Extent {
    born: try birth_years(entries),
    year: year_alive(last.record),
    is_buried: first_burial(entries) is not none,
  }
}

// The youngest and the oldest that they can have been in that year.
fn Extent.ages(self) -> (Int, Int) {
  claim every age: Int {
    (result.0 <= age <= result.1)
      == (age >= 0 and (allows(@born, @year - age) or allows(@born, @year - age - 1)))
  }

  (max(@year - @born.latest - 1, 0), @year - @born.earliest)
}

pub fn Extent.text(self) -> Text {
  (least, most) = @ages()
  aged = if least == most { "aged {least}" } else { "aged {least} to {most}" }
  if @is_buried { "Buried {@year}, {aged}" } else { "Last known alive in {@year}, {aged}" }
}

// ## What must never happen

// Without a warning, nothing comes after a burial but a child's baptism in the next year.
pub proof fn the_dead_stay_buried(entries: [Entry], burial: Entry, other: Entry) {
  require entries.has(burial) and entries.has(other) and other != burial
  require burial.record.kind == :burial
  claim if clashes(entries).is_empty() {
    other.record.kind != :burial
      and (other.record.year <= burial.record.year
        or (other.record.kind == :childs_baptism and other.record.year == burial.record.year + 1))
  }
}

// Whatever else a parent has, no year of birth that's left for them makes them under 12.
pub proof fn no_parent_is_a_child(entries: [Entry], baptism: Entry) {
  require entries.has(baptism) and baptism.record.kind == :childs_baptism
  claim if birth_years(entries) is some(born) { baptism.record.year - born.latest >= 12 }
}

// Someone who has no burial is never warned about one.
pub proof fn only_the_buried_get_warnings_about_burials(entries: [Entry]) {
  require every entry in entries { entry.record.kind != :burial }
  claim every clash in clashes(entries) {
    clash.reason is :no_birth_year | :two_baptisms | :one_census
  }
}
