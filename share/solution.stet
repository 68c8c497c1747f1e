// What a tutor writes: some lives, and entries that each describe one of them.
import ./lifespan
import ./records { Entry, Name, Note, Record }

// More than this won't fit on a screen, or into an evening.
pub const max_entries = 60

pub data Portrait { name: Name, story: Note = "" }
pub data Life { key id: Int, portrait: Portrait }

// A record, whom it really describes, and how a student could have told.
pub data Answer { record: Record, life_id: Int, clue: Note = "" }
pub data Written { key id: Int, answer: Answer }

// A life with its entries, which is all that goes when it's deleted.
pub data Biography { life: Life, entries: List<Written> }

// The entries are in the order that students get them in. Ids are never used again.
pub data Solution { lives: List<Life> = [], entries: List<Written> = [], next_id: Int = 1 }

// The entries are in order, each describes a life that's listed, and no two lives have the same id,
// or ever will.
pub fn Solution.is_whole(self) -> Bool {
  @entries.is_sorted_by(written => sort_key(written.answer.record))
    and @entries.all(written => @has_life(written.answer.life_id))
    and @lives.all(life => life.id < @next_id and @lives.count(other => other.id == life.id) == 1)
}

pub fn Solution.records(self) -> List<Record> { @entries.map(written => written.answer.record) }

pub fn Solution.has_records(self, these: [Record]) -> Bool {
  these.size == @entries.size and every i in 0..these.size { these[i] == @entries[i].answer.record }
}

// The life that each entry describes.
pub fn Solution.owners(self) -> List<Int?> {
  claim every id: Int {
    if @is_whole() and result.has(id) { @has_life(id) }
  }

  @entries.map(written => some(written.answer.life_id))
}

pub fn Solution.entries_of(self, life_id: Int) -> List<Entry> {
  claim every entry: Entry {
    result.has(entry)
      == (1 <= entry.number <= @entries.size
        and @entries[entry.number - 1].answer.life_id == life_id
        and @entries[entry.number - 1].answer.record == entry.record)
  }

  records.owned_by(@records(), @owners(), life_id)
}

pub fn Solution.has_life(self, id: Int) -> Bool { @lives.any(life => life.id == id) }

pub fn Solution.life(self, id: Int) -> Life {
  require @has_life(id)
  claim @lives.has(result) and result.id == id

  @lives.first_where(life => life.id == id) else never
}

pub fn Solution.biography(self, life: Life) -> Biography {
  claim result.life == life
  claim every it in @entries { result.entries.has(it) == (it.answer.life_id == life.id) }

  Biography { life, entries: @entries.filter(written => written.answer.life_id == life.id) }
}

// The name of the life that each entry describes.
pub fn Solution.true_lives(self) -> List<Text> {
  claim @are_true_lives(result)

  @entries.map(written => @life(written.answer.life_id).portrait.name)
}

pub spec fn Solution.are_true_lives(self, names: [Text]) -> Bool {
  names.size == @entries.size and every i, written in @entries {
    any life in @lives {
      life.id == written.answer.life_id and life.portrait.name == names[i]
    }
  }
}

pub fn Solution.add_life(edit self, portrait: Portrait) -> Int {
  claim @has_life(result) and @entries == (old @entries)
  claim if (old self).is_whole() { @is_whole() }

  @lives.push(Life { id: @next_id, portrait })
  @next_id += 1
  @next_id - 1
}

// `at` is the life's position.
pub fn Solution.describe(edit self, at: Size, portrait: Portrait) {
  claim @entries == (old @entries)
  claim if (old self).is_whole() { @is_whole() }

  @lives[at].portrait = portrait
}

pub fn Solution.remove_life(edit self, id: Int) {
  claim every it in old @lives { @lives.has(it) == (it.id != id) }
  claim every it in old @entries { @entries.has(it) == (it.answer.life_id != id) }
  claim if (old self).is_whole() { @is_whole() }

  @lives.retain(life => life.id != id)
  @entries.retain(written => written.answer.life_id != id)
  prove if (old self).is_whole() {
    every it in @entries { @has_life(it.answer.life_id) }
  }
}

pub fn Solution.add_entry(edit self, answer: Answer) {
  claim @lives == (old @lives)
  claim if (old self).is_whole() and @has_life(answer.life_id) { @is_whole() }

  @put_entry(@next_id, answer)
  @next_id += 1
}

// A tutor tends to write one life at a time, so the order of writing would give the solution away.
// The entries are therefore sorted by date, and then by the rest of what a student can see.
pub fn Solution.put_entry(edit self, id: Int, answer: Answer) {
  claim @lives == (old @lives) and @next_id == (old @next_id)
  claim is_permutation(
    @entries,
    (old @entries).filter(it => it.id != id) + [Written { id, answer }],
  )
  claim if (old self).is_whole() and @has_life(answer.life_id) { @is_whole() }

  @remove_entry(id)
  @entries.push(Written { id, answer })
  @entries.sort_by(written => sort_key(written.answer.record))
}

fn sort_key(record: Record) -> (Int, Int, (Text, Text, Text), Int, Int) {
  Record { kind, year, name, place, details, born } = record
  (year, Int(kind), (place, name, details), born.earliest, born.latest)
}

pub fn Solution.remove_entry(edit self, id: Int) {
  claim if (old self).is_whole() { @is_whole() }

  @entries.retain(written => written.id != id)
}

// Says why students can't be set this yet, or returns none if they can.
pub fn Solution.problem(self) -> Text? {
  // Nobody is warned against the right answer or marked on a toss-up, and no sound exercise is held
  // back.
  claim (result is none)
    == (@entries.size >= 2
      and (every life in @lives { lifespan.is_possible(@entries_of(life.id)) })
      and @treats_like_entries_alike())

  if @entries.size < 2 { return "Write at least two entries." }
  if @lives.first_where(it => not lifespan.can_be_one_person(@entries_of(it.id))) is some(life) {
    return "The entries for “{life.portrait.name}” can't all be one person's."
  }

  (one, twin) = try @toss_up()
  "Entries {min(one, twin)} and {max(one, twin)} read alike, but describe different lives. Change what one says, so that students can tell them apart."
}

// The numbers of two entries that read alike, where only the first belongs with some third entry.
fn Solution.toss_up(self) -> (Int, Int)? {
  claim (result is none) == @treats_like_entries_alike()

  readings = @entries.map(written => written.answer.record.reading())
  lives = @entries.map(written => written.answer.life_id)
  for i, life in lives {
    invariant every a in 0..i {
      every b in 0..lives.size {
        every c in 0..lives.size {
          if readings[a] == readings[b] and c != a and lives[c] == lives[a] { lives[b] == lives[a] }
        }
      }
    }

    if not lives[..i].has(life) and not lives[i + 1..].has(life) { continue }
    for j, reading in readings {
      if reading == readings[i] and lives[j] != life { return (i + 1, j + 1) }
    }
  }

  none
}

// If two entries read alike, any other entry belongs with both of them or with neither. So it can't
// matter which of the two a student picks, or which was written first.
spec fn Solution.treats_like_entries_alike(self) -> Bool {
  every i, one in @entries {
    every j, twin in @entries {
      every k, other in @entries {
        if one.answer.record.reading() == twin.answer.record.reading() and k != i and k != j {
          (other.answer.life_id == one.answer.life_id)
            == (other.answer.life_id == twin.answer.life_id)
        }
      }
    }
  }
}

// ## What the order shows

pub proof fn entries_are_by_date(solution: Solution) {
  require solution.is_whole()
  claim if solution.records() returns given {
    every later in 0..given.size {
      every earlier in 0..later { given[earlier].year <= given[later].year }
    }
  }
}

// Students get the same list from any two solutions that have the same records, whatever order
// those were written or edited in, and whomever they describe.
pub proof fn order_of_writing_is_lost(
  one: Solution,
  other: Solution,
  given: [Record],
  others: [Record],
) {
  require one.is_whole() and one.has_records(given)
  require other.is_whole() and other.has_records(others)
  require is_permutation(given, others)
  claim given == others

  permutation_sorted(given, others, (a, b) => sort_key(a) < sort_key(b))
}
