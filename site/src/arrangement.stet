// A sorting as the page draws it, with each person's entries worked out once.
import ../../share/records { Entry, Record }
import ../../share/sorting { Person, Sorting }

// `id` is the person's.
pub data Holder { key id: Int, person: Person, entries: List<Entry> }

// The people are in the sorting's order, and each list of entries is by number.
pub data Arrangement { unsorted: List<Entry>, holders: List<Holder> }

pub fn Arrangement.of(all: [Record], sorting: Sorting) -> Arrangement {
  Arrangement {
    unsorted: records.owned_by(all, sorting.owners, none),
    holders: sorting.people.map(person => Holder {
      id: person.id,
      person,
      entries: records.owned_by(all, sorting.owners, person.id),
    }),
  }
}

// Returns none if the entry is unsorted.
pub fn Arrangement.holder_of(self, entry: Entry) -> read Holder? {
  @holders.first_where(holder => holder.entries.any(it => it.number == entry.number))
}
