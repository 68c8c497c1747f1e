// Where entries are sorted into people, by dragging or from each entry's menu.
import icons { Icon }
import extra/sortable
import widgets/menus
import ../../share/lifespan
import ../../share/records { Entry, Record }
import ../../share/sorting { Person, Sorting }
import ./cards { EntryCard, PersonSummary }
import ./chart { LivesChart }
import ./timeline

// The entry goes to a person, who may be new, or back with the unsorted.
pub data Placement { entry: Entry, person_id: Int? }

fn new_person_id() -> Int { Random.below(1 << 50) }

fn entries_of(written: [Record], sorting: Sorting, person_id: Int?) -> List<Entry> {
  records.owned_by(written, sorting.owners, person_id)
}

// What a person's entries would be if they were given this one.
fn joined_by(entries: [Entry], entry: Entry) -> List<Entry> {
  entries.filter(other => other.number != entry.number) + [entry]
}

pub view Board(written: [Record], sorting: Sorting, buttons: view(Person), on.place: Placement) {
  live scale = timeline.scale_for(written)
  live unsorted = entries_of(written, sorting, none)

  // The unsorted come first, then an empty list that begins a new person, and then each person's.
  live lists = [@unsorted, []] + sorting.people.map(it => entries_of(written, sorting, it.id))
  live board = sortable.board(
    @lists,
    entry => entry.number,
    entry => "entry {entry.number}",
    on.move: drop(value),
  )
  live held = @board.planned.map(move => records.numbered(written)[move.id - 1])

  // Entries stay in order of date, so only the list that one lands in matters.
  fn drop(move: sortable.Move<Int>) {
    if move.to.list == move.from.list { return }
    person_id: Int? = match move.to.list {
      0 => none
      1 => new_person_id()
      else => sorting.people[move.to.list - 2].id
    }

    on.place(Placement { entry: records.numbered(written)[move.id - 1], person_id })
  }

  <div class="board" tabindex="-1">
    <section class="pile" aria-label="Unsorted">
      <h2>"Unsorted " <span class="badge">"{@unsorted.size}"</span></h2>
      <sortable.Column
        board={@board}
        index={0}
        label="Unsorted entries"
        data-hint="Every entry has been sorted."
      >
        view row(entry) {
          <Card entry={entry} written={written} sorting={sorting} on.place={on.place(value)}/>
        }
      </sortable.Column>
    </section>
    <div class="people">
      <LivesChart written={written} rows={chart.rows_of(written, sorting)}/>
      <section class="new-person">
        <h3><Icon name={icons.user_plus}/>"Someone new"</h3>
        <p class="muted">"Drag an entry here, or press “Give to…” on it."</p>
        <sortable.Column board={@board} index={1} label="A new person">
          view row(entry) {
            <Card entry={entry} written={written} sorting={sorting} on.place={on.place(value)}/>
          }
        </sortable.Column>
      </section>
      for i, person in sorting.people {
        entries = entries_of(written, sorting, person.id)
        fits = @held.map(entry => lifespan.clashes(joined_by(entries, entry)).is_empty())
        <section
          class="person"
          class.would-fit={fits == true}
          class.would-clash={fits == false}
          aria-label={person.name()}
        >
          <PersonSummary
            id={person.id}
            name={person.name()}
            note={person.notes.note}
            entries={entries}
            scale={@scale}
          >
            view buttons() { buttons(person) }
          </PersonSummary>
          <sortable.Column
            board={@board}
            index={i + 2}
            label="Entries of {person.name()}"
            data-hint="Drop an entry here."
          >
            view row(entry) {
              <Card entry={entry} written={written} sorting={sorting} on.place={on.place(value)}/>
            }
          </sortable.Column>
        </section>
      }
    </div>
  </div>
}

view Card(entry: Entry, written: [Record], sorting: Sorting, on.place: Placement) {
  live among = if sorting.owners[entry.number - 1] is some(id) {
    entries_of(written, sorting, id)
  } else {
    []
  }

  <EntryCard entry={entry} among={@among} scale={timeline.scale_for(written)}>
    view buttons() {
      <MoveMenu entry={entry} written={written} sorting={sorting} on.place={on.place(value)}/>
    }
  </EntryCard>
}

// Each choice says what it would do to that person's years of birth.
view MoveMenu(entry: Entry, written: [Record], sorting: Sorting, on.place: Placement) {
  live owner = sorting.owners[entry.number - 1]

  fn give_to(person_id: Int?) { on.place(Placement { entry, person_id }) }

  <menus.Menu class="small" popup_class="move-menu" aria-label="Give entry {entry.number} to">
    view label() { "Give to…" }
    for person in sorting.people if person.id != @owner {
      together = joined_by(entries_of(written, sorting, person.id), entry)
      <menus.MenuItem on.click={give_to(person.id)}>
        <span>{person.name()}</span>
        if lifespan.clashes(together).is_empty() and lifespan.birth_years(together) is some(years) {
          <small class="success">"born {years.text()}"</small>
        } else {
          <small class="danger">"can't fit"</small>
        }
      </menus.MenuItem>
    }
    <menus.MenuItem on.click={give_to(new_person_id())}>"Someone new"</menus.MenuItem>
    if @owner is not none {
      <menus.MenuItem on.click={give_to(none)}>"Back to the unsorted"</menus.MenuItem>
    }
  </menus.Menu>
}
