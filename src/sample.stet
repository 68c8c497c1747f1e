// A finished exercise for a tutor to start from. The parish and everyone in it are invented. This
// isn't in share/, since anyone can read what's there.
import ../share/records { Kind, Name, Note, Place, Record, Year, Years }
import ../share/solution { Answer, Portrait, Solution }
import ./state { Details }

pub const details = Details {
  title: "The Mary Sullivans of Kilbrannock",
  introduction: "Every entry here is about a woman who was called Mary Sullivan at some time in her life. How many Marys are there? Watch fathers' names and townlands, and remember that people were often vague about their age.",
}

// An entry, before it has been given to a life.
data Source { record: Record, clue: Note }

pub fn solution() -> Solution {
  claim result.is_whole()

  var solution = Solution {}
  for (portrait, sources) in [twice_married(), dressmaker(), infant(), namesake(), incomer()] {
    life_id = solution.add_life(portrait)
    for source in sources {
      solution.add_entry(Answer { record: source.record, life_id, clue: source.clue })
    }
  }

  solution
}

fn source(
  kind: Kind,
  year: Year,
  name: Name,
  place: Place,
  born: (Year, Year),
  text: Note,
  clue: Note = "",
) -> Source {
  years = Years { earliest: born.0, latest: born.1 }
  Source { record: Record { kind, year, name, place, details: text, born: years }, clue }
}

fn twice_married() -> (Portrait, List<Source>) {
  story = "Denis Sullivan's daughter. She married twice, so she turns up under three surnames."
  sources: List<Source> = [
    source(
      :baptism,
      1851,
      "Maria Sullivan",
      "Gortnagree",
      (1851, 1851),
      "Daughter of Denis Sullivan and Ellen Crowley. Three days old.",
    ),
    source(
      :marriage,
      1874,
      "Mary Sullivan",
      "Gortnagree",
      (1835, 1853),
      "Of full age, daughter of Denis Sullivan, farmer. To Patrick Harrington.",
    ),
    source(
      :marriage,
      1889,
      "Mary Harrington",
      "Rossard",
      (1840, 1868),
      "Widow, daughter of Denis Sullivan, deceased. To Timothy Shea.",
      clue: "A widow marries under her first husband's name, but her father is still a Sullivan.",
    ),
    source(
      :census,
      1901,
      "Mary Shea",
      "Rossard",
      (1850, 1858),
      "Wife of Timothy Shea, aged 45. With her son Denis Harrington, 24.",
      clue: "She has lost four years. Her son's surname gives her away.",
    ),
    source(
      :census,
      1911,
      "Mary Shea",
      "Main Street",
      (1848, 1853),
      "Widow, aged 60. Mother of Denis Harrington, publican.",
    ),
  ]

  (Portrait { name: "Mary of Gortnagree", story }, sources)
}

fn dressmaker() -> (Portrait, List<Source>) {
  story = "The cooper's daughter. She never married, and kept house for her brother."
  sources: List<Source> = [
    source(
      :baptism,
      1854,
      "Mary Sullivan",
      "Chapel Lane",
      (1853, 1854),
      "Daughter of Cornelius Sullivan, cooper, and Julia Neill.",
    ),
    source(
      :census,
      1901,
      "Mary Sullivan",
      "Chapel Lane",
      (1852, 1858),
      "Dressmaker, aged 46, not married. Sister of Con Sullivan, cooper.",
    ),
    source(
      :census,
      1911,
      "Máire Ní Shúilleabháin",
      "Chapel Lane",
      (1851, 1856),
      "Return made in Irish. Seamstress, aged 57, single.",
      clue: "This is Mary Sullivan in Irish. Ní marks a daughter, and not a wife.",
    ),
  ]

  (Portrait { name: "Mary the dressmaker", story }, sources)
}

fn infant() -> (Portrait, List<Source>) {
  story = "She died as a baby, and her parents gave her name to their next daughter."
  sources: List<Source> = [
    source(
      :baptism,
      1857,
      "Mary Sullivan",
      "Coomeen",
      (1857, 1857),
      "Daughter of Jeremiah Sullivan and Honora Lynch. Baptized on the day of her birth.",
      clue: "When a couple has two Marys baptized, the first has usually died.",
    ),
  ]

  (Portrait { name: "The first Mary of Coomeen", story }, sources)
}

fn namesake() -> (Portrait, List<Source>) {
  story = "Named for her dead sister. She married a fisherman and moved down to the pier."
  sources: List<Source> = [
    source(
      :baptism,
      1860,
      "Maria Sullivan",
      "Coomeen",
      (1859, 1860),
      "Daughter of Darby Sullivan and Nora Lynch.",
      clue: "Darby is a form of Jeremiah, and Nora of Honora.",
    ),
    source(
      :marriage,
      1882,
      "Mary Sullivan",
      "Coomeen",
      (1845, 1861),
      "Of full age, daughter of Jeremiah Sullivan, laborer. To John Downey, fisherman.",
    ),
    source(
      :census,
      1901,
      "Mary Downey",
      "Pier Road",
      (1857, 1863),
      "Wife of John Downey, aged 40. With her mother, Honora Sullivan.",
    ),
    source(
      :census,
      1911,
      "Mary Downey",
      "Pier Road",
      (1858, 1863),
      "Wife, aged 50. Married 29 years, with six children living.",
      clue: "This is the entry that rules out the baptism of 1857.",
    ),
  ]

  (Portrait { name: "The second Mary of Coomeen", story }, sources)
}

fn incomer() -> (Portrait, List<Source>) {
  story = "Born a Lowney in the next parish, so she has no baptism here."
  sources: List<Source> = [
    source(
      :marriage,
      1899,
      "Mary Lowney",
      "Gortnagree",
      (1865, 1878),
      "Of full age, daughter of Michael Lowney, miner. To Denis Sullivan, farmer.",
    ),
    source(
      :census,
      1901,
      "Mary Sullivan",
      "Gortnagree",
      (1874, 1878),
      "Wife of Denis Sullivan, farmer, aged 24.",
      clue: "The name and the townland match the baptism of 1851, but the age can't.",
    ),
    source(
      :census,
      1911,
      "Mary Sullivan",
      "Gortnagree",
      (1873, 1878),
      "Wife, aged 35. Married 12 years, with four children living.",
    ),
  ]

  (Portrait { name: "Mary who married in", story }, sources)
}
