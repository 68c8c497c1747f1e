// Where entries are sorted into people, by dragging or from each entry's menu.
import icons { Icon }
import extra/sortable
import widgets/menus
import ../../share/lifespan
import ../../share/records { Entry, Record, numbered }
import ../../share/sorting { Person, Sorting }
import ./arrangement { Arrangement, Holder }
import ./cards { EntryCard, PersonSummary }
import ./chart { LivesChart }
import ./timeline

// The entry goes to a person, who may be new, or back with the unsorted.
pub data Placement { entry: Entry, person_id: Int? }

fn new_person_id() -> Int { Random.below(1 << 50) }

// What their entries would be if they were given this one.
fn joined_by(holder: Holder, entry: Entry) -> List<Entry> {
  holder.entries.filter(other => other.number != entry.number) + [entry]
}

pub view Board(records: [Record], sorting: Sorting, buttons: view(Person), on.place: Placement) {
  live scale = timeline.scale_for(records)
  live arranged = Arrangement.of(records, sorting)

  <Piles records={records} arranged={@arranged} buttons={buttons} on.place={on.place(value)}>
    view card(entry) {
      // An entry that's being dragged is drawn where it would land, but is still its holder's.
      holder = @arranged.holder_of(entry)
      <EntryCard entry={entry} among={holder?.entries else []} scale={@scale}>
        view buttons() {
          <MoveMenu
            entry={entry}
            owner={holder?.id}
            holders={@arranged.holders}
            on.place={on.place(value)}
          />
        }
      </EntryCard>
    }
  </Piles>
}

// Somewhere that an entry can be dropped. The pile for someone new is always empty.
type Pile = unsorted | someone_new | person(id: Int)

// extra/sortable knows each pile by its position in this list.
fn piles_of(arranged: Arrangement) -> List<(Pile, List<Entry>)> {
  var piles: List<(Pile, List<Entry>)> = [(:unsorted, arranged.unsorted), (:someone_new, [])]
  for holder in arranged.holders { piles.push((:person(holder.id), holder.entries)) }
  piles
}

view Piles(
  records: [Record],
  arranged: Arrangement,
  card: view(Entry),
  buttons: view(Person),
  on.place: Placement,
) {
  live scale = timeline.scale_for(records)
  live piles = piles_of(arranged)
  live board = sortable.board(
    @piles.map(((_, entries)) => entries),
    entry => entry.number,
    entry => "entry {entry.number}",
    on.move: drop(value),
  )
  live held = @board.planned.map(move => numbered(records)[move.id - 1])

  fn index_of(pile: Pile) -> Size { @piles.find_where(it => it.0 == pile) else never }

  // Entries stay in order of date, so only the pile that one lands in matters.
  fn drop(move: sortable.Move<Int>) {
    if move.to.list == move.from.list { return }
    person_id: Int? = match @piles[move.to.list].0 {
      :unsorted => none
      :someone_new => new_person_id()
      :person(id) => id
    }

    on.place(Placement { entry: numbered(records)[move.id - 1], person_id })
  }

  <div class="board" tabindex="-1">
    <section class="pile" aria-label="Unsorted">
      <h2>"Unsorted " <span class="badge">"{arranged.unsorted.size}"</span></h2>
      <sortable.Column
        board={@board}
        index={index_of(:unsorted)}
        label="Unsorted entries"
        data-hint="Every entry has been sorted."
        row={card}
      />
    </section>
    <div class="people">
      <LivesChart records={records} rows={chart.rows_of(arranged)}/>
      <section class="new-person">
        <h3><Icon name={icons.user_plus}/>"Someone new"</h3>
        <p class="muted">"Drag an entry here, or press “Give to…” on it."</p>
        <sortable.Column
          board={@board}
          index={index_of(:someone_new)}
          label="A new person"
          row={card}
        />
      </section>
      for holder in arranged.holders {
        person = holder.person
        fits = @held.map(entry => lifespan.can_be_one_person(joined_by(holder, entry)))
        <section
          class="person"
          class.would-fit={fits == true}
          class.would-clash={fits == false}
          aria-label={person.name()}
        >
          <PersonSummary
            id={person.id}
            name={person.name()}
            note={person.notes.note}
            entries={holder.entries}
            scale={@scale}
          >
            view buttons() { buttons(person) }
          </PersonSummary>
          <sortable.Column
            board={@board}
            index={index_of(:person(person.id))}
            label="Entries of {person.name()}"
            data-hint="Drop an entry here."
            row={card}
          />
        </section>
      }
    </div>
  </div>
}

// Each choice says what it would do to that person's years of birth.
view MoveMenu(entry: Entry, owner: Int?, holders: [Holder], on.place: Placement) {
  fn give_to(person_id: Int?) { on.place(Placement { entry, person_id }) }

  <menus.Menu class="small" popup_class="move-menu" aria-label="Give entry {entry.number} to">
    view label() { "Give to…" }
    for holder in holders if holder.id != owner {
      together = joined_by(holder, entry)
      <menus.MenuItem on.click={give_to(holder.id)}>
        <span>{holder.person.name()}</span>
        if lifespan.can_be_one_person(together) and lifespan.birth_years(together) is some(years) {
          <small class="success">"born {years.text()}"</small>
        } else {
          <small class="danger">"can't fit"</small>
        }
      </menus.MenuItem>
    }
    <menus.MenuItem on.click={give_to(new_person_id())}>"Someone new"</menus.MenuItem>
    if owner is not none {
      <menus.MenuItem on.click={give_to(none)}>"Back to the unsorted"</menus.MenuItem>
    }
  </menus.Menu>
}
