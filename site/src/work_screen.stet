// Where a student sorts an exercise, and where its tutor can try it out.
import calls
import editing { Draft }
import locale
import widgets/dialog
import ../../share/lifespan
import ../../share/records { Record }
import ../../share/sorting { Group, Person, Sorting }
import ../../src/exercises
import ../../src/hand_in
import ../../src/state { Stage }
import ../../src/work { WorkPage }
import ./arrangement { Arrangement }
import ./board { Board }
import ./cards { EditAndDelete }
import ./exercise_header { ExerciseHeader, Introduction }
import ./layout { Field, FormDialog, SaveOrCancel, Shell, TextArea }
import ./marks { MarkedWork }

view WorkScreen(id: Text) at "/exercises/{id}" in Shell {
  live exercise = await Server.exercises.overview(id)
  live page = await Server.work.mine(id)

  <main class="desk">
    <ExerciseHeader exercise={@exercise}/>
    <Introduction exercise={@exercise}/>
    if @exercise.is_mine {
      <TryOut records={@page.records} key={@page.records.size}/>
    } else if @exercise.stage is :open and @page.handed_in_at is none {
      <Sorter id={id} page={@page}/>
    } else {
      <p class="alert">{standing(@page, @exercise.stage)}</p>
      <MarkedWork page={@page}/>
    }
  </main>
}

fn standing(page: WorkPage, stage: Stage) -> Text {
  at = page.handed_in_at
    else return "This closed before you handed in, so it isn't in the class's results. Here is how far you got."
  next = if page.feedback is none {
    " Your marks will be here when the exercise closes."
  } else if stage is :open {
    " You'll see who was who when the exercise closes."
  } else {
    ""
  }

  "You handed this in on {locale.date_time(at)}.{next}"
}

view TryOut(records: [Record]) {
  var sorting = Sorting.blank(records.size)

  <p class="alert">
    "This is what your students get. Try it out: nothing that you do here is saved."
  </p>
  <Board
    records={records}
    sorting={@sorting}
    on.place={@sorting.place(value.entry.number, value.person_id)}
  />
}

view Sorter(id: Str, page: WorkPage) {
  // A move shows at once, and goes back by itself if it can't be saved.
  live moves = Server.work.place.pending
    .map(call => call.args)
    .filter(move => move.id == id and move.entry.is_among(page.records))
  live sorting = {
    var shown = page.sorting
    for move in @moves { shown.place(move.entry.number, move.person_id) }
    shown
  }

  <div class="row progress">
    <progress
      aria-label="Entries sorted"
      value={@sorting.sorted_count()}
      max={page.records.size}
    ></progress>
    <p role="status">
      "{@sorting.sorted_count()} of {page.records.size} sorted, into {@sorting.people.size.with_noun("person", "people")}"
    </p>
    <small class="muted">
      if @moves.is_empty() { "Saved as you go" } else { "Saving…" }
    </small>
    <HandInButton id={id} page={page} is_saving={not @moves.is_empty()}/>
  </div>
  <Board
    records={page.records}
    sorting={@sorting}
    on.place={Server.work.place(id, value.entry, value.person_id)}
  >
    view buttons(person) { <PersonButtons id={id} group={@sorting.group(person)}/> }
  </Board>
}

view HandInButton(id: Str, page: WorkPage, is_saving: Bool) {
  live decision = calls.deciding_on(page.sorting)

  <button
    class="primary end"
    disabled={is_saving or page.sorting.sorted_count() == 0}
    on.click={
      if await dialog.confirm("Hand in your work?", detail: cautions(page), accept: "Hand it in") {
        await Server.hand_in.submit(id, @decision.seen)
      }
    }
  >
    "Hand in"
  </button>
}

fn cautions(page: WorkPage) -> Text {
  arranged = Arrangement.of(page.records, page.sorting)
  unsorted = arranged.unsorted.size
  impossible = arranged.holders.count(it => not lifespan.can_be_one_person(it.entries))
  var text = ""
  if unsorted > 0 {
    text.add(
      "{unsorted.with_noun("entry is", "entries are")} unsorted, and an unsorted entry counts as a person by itself. "
    )
  }

  if impossible > 0 {
    text.add("{impossible.with_noun("person is", "people are")} impossible. ")
  }

  "{text}You can't change anything afterward."
}

view PersonButtons(id: Str, group: Group) {
  live decision = calls.deciding_on(group)
  var is_editing = false

  fn remove() {
    detail = "Their entries go back with the unsorted."
    if await dialog.confirm(
      "Remove {group.person.name()}?",
      detail: detail,
      accept: "Remove",
      is_destructive: true,
    ) {
      await Server.work.remove_person(id, @decision.seen)
    }
  }

  <EditAndDelete
    what={group.person.name()}
    on.edit={@is_editing = true}
    on.delete={await remove()}
  />
  if @is_editing {
    <NotesDialog id={id} person={group.person} on.close={@is_editing = false}/>
  }
}

view NotesDialog(id: Str, person: Person, on.close) {
  var draft = Draft.of(person.notes)

  <FormDialog title="Who is this?" on.close={on.close()}>
    <form
      edits={edit @draft}
      key={person.id}
      on.submit={
        await Server.work.describe(id, person.id, form)
        on.close()
      }
    >
      <Field
        label="What you call them"
        placeholder="The weaver's daughter"
        value={edit @draft.name}
        autofocus
      />
      <TextArea label="Your reasoning" value={edit @draft.note}/>
      <small class="muted">
        "These aren't marked. Your tutor can read them, and so can the class once you've handed in and the exercise has closed."
      </small>
      <SaveOrCancel on.cancel={on.close()}/>
    </form>
  </FormDialog>
}
