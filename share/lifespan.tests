import ./records { Year, record }

fn born(given: [Record]) -> Text? { birth_years(records.numbered(given))?.text() }

fn warnings(given: [Record]) -> List<Text> {
  clashes(records.numbered(given)).map(clash => clash.text())
}

test "each entry narrows the years of birth" {
  (marriage, census) = (record(:marriage, 1880, 1850, 1859), record(:census, 1901, 1856, 1862))
  expect born([]) is none
  expect born([marriage]) == "1850–1859"
  expect born([census, marriage]) == "1856–1859"
  expect born([census, record(:baptism, 1859, 1859, 1859), marriage]) == "1859"
}

test "ranges that share one year fit, and ranges that only touch don't" {
  marriage = record(:marriage, 1880, 1850, 1859)
  expect warnings([marriage, record(:census, 1901, 1859, 1862)]) == []
  expect born([marriage, record(:census, 1901, 1860, 1862)]) is none
  expect warnings([record(:census, 1901, 1860, 1862), record(:census, 1911, 1855, 1865), marriage])
    == ["No year of birth fits. Entry 3 needs 1859 or earlier, and entry 1 needs 1860 or later."]
}

test "someone can marry twice and be in two censuses" {
  expect warnings([record(:marriage, 1880, 1850, 1859), record(:marriage, 1880, 1850, 1859)]) == []
  expect warnings([record(:census, 1901, 1850, 1859), record(:census, 1911, 1850, 1859)]) == []
}

test "nobody is baptized twice, or counted twice in one census" {
  census = record(:census, 1901, 1850, 1859)
  baptisms = [record(:baptism, 1858, 1857, 1858), record(:baptism, 1859, 1858, 1859)]
  expect warnings([census, baptisms[0], census, baptisms[1]]) == [
    "Entries 2 and 4 are both baptisms, and nobody is baptized twice.",
    "Entries 1 and 3 are both in the 1901 census, which counts everyone once.",
  ]
}

test "someone can be a parent or a sponsor any number of times, and neither is their own baptism" {
  (child, sponsor) = (record(:childs_baptism, 1884, 1840, 1868), record(:sponsor, 1884, 1840, 1870))
  expect warnings([record(:baptism, 1860, 1859, 1860), child, child, sponsor, sponsor]) == []
}

test "only a child's baptism can come after a burial, and only in the next year" {
  (kind, year) = (each(Kind.all.filter(it => it != :burial)), each(1884, 1885, 1886, 1887))
  found = warnings([record(:burial, 1885, 1850, 1859), record(kind, Year(year), 1850, 1859)])
  if year <= 1885 or (kind, year) == (:childs_baptism, 1886) {
    expect found == []
  } else {
    expect found == ["Entry 2 is from {year}, but entry 1 has them buried in 1885."]
  }
}

// The board tries out an entry by adding it to the end of a person's.
test "the warnings about burials name the lowest numbers, whatever order the entries come in" {
  events = [
    (Kind.burial, 1880),
    (:burial, 1880),
    (:childs_baptism, 1881),
    (:sponsor, 1882),
    (:burial, 1890),
    (:census, 1901),
  ]
  entries = records.numbered(events.map(((kind, year)) => record(kind, Year(year), 1850, 1859)))
  expect clashes(each(entries, entries.reversed())).map(clash => clash.text()) == [
    "Entries 1 and 2 are both burials, and nobody is buried twice.",
    "Entry 4 is from 1882, but entry 1 has them buried in 1880.",
  ]
}

fn last_line(given: [Record]) -> Text? { extent(records.numbered(given))?.text() }

test "a life goes to its burial, or to the last year that an entry shows it in" {
  (baptism, child) = (record(:baptism, 1857, 1857, 1857), record(:childs_baptism, 1886, 1840, 1870))
  expect last_line([]) is none
  expect last_line([baptism, baptism]) is none
  expect last_line([baptism]) == "Last known alive in 1857, aged 0"
  expect last_line([record(:burial, 1857, 1850, 1857), baptism]) == "Buried 1857, aged 0"
  expect last_line([child, baptism]) == "Last known alive in 1885, aged 27 to 28"
  expect last_line([record(:census, 1886, 1857, 1860), child])
    == "Last known alive in 1886, aged 25 to 29"
  expect last_line([child, record(:burial, 1885, 1857, 1860)]) == "Buried 1885, aged 24 to 28"
}
