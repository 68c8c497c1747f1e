// Where a student sorts an exercise, and where its tutor can try it out.
import calls
import editing { Draft }
import widgets/dialog
import ../../share/records { Record }
import ../../share/sorting { Person, Sorting }
import ../../src/exercises
import ../../src/work { WorkPage }
import ./board { Board }
import ./cards { EditAndDelete }
import ./exercise_header { ExerciseHeader, Introduction }
import ./layout { Field, FormDialog, SaveOrCancel, Shell, TextArea }

view WorkScreen(id: Text) at "/exercises/{id}" in Shell {
  live exercise = await Server.exercises.overview(id)
  live page = await Server.work.mine(id)

  <main class="desk">
    <ExerciseHeader exercise={@exercise}/>
    <Introduction exercise={@exercise}/>
    if @exercise.is_mine {
      <TryOut written={@page.records} key={@page.records.size}/>
    } else {
      <Sorter id={id} page={@page}/>
    }
  </main>
}

view TryOut(written: [Record]) {
  var sorting = Sorting.blank(written.size)

  <p class="alert">
    "This is what your students get. Try it out: nothing that you do here is saved."
  </p>
  <Board
    written={written}
    sorting={@sorting}
    on.place={@sorting.place(value.number, value.person_id)}
  />
}

view Sorter(id: Str, page: WorkPage) {
  // A move shows at once, and goes back by itself if it can't be saved.
  live moves = Server.work.place.pending.map(call => call.args).filter(move => move.id == id)
  live sorting = {
    var shown = page.sorting
    for move in @moves { shown.place(move.number, move.person_id) }
    shown
  }

  <div class="row progress">
    <progress
      aria-label="Entries sorted"
      value={@sorting.sorted_count()}
      max={page.records.size}
    ></progress>
    <p role="status">
      "{@sorting.sorted_count()} of {page.records.size} sorted, into {@sorting.people.size.with_noun("person", "people")}"
    </p>
    <small class="muted">
      if @moves.is_empty() { "Saved as you go" } else { "Saving…" }
    </small>
  </div>
  <Board
    written={page.records}
    sorting={@sorting}
    on.place={Server.work.place(id, value.number, value.person_id)}
  >
    view buttons(person) { <PersonButtons id={id} person={person}/> }
  </Board>
}

view PersonButtons(id: Str, person: Person) {
  live decision = calls.deciding_on(person)
  var is_editing = false

  fn remove() {
    detail = "Their entries go back with the unsorted."
    if await dialog.confirm(
      "Remove {person.name()}?",
      detail: detail,
      accept: "Remove",
      is_destructive: true,
    ) {
      await Server.work.remove_person(id, @decision.seen)
    }
  }

  <EditAndDelete what={person.name()} on.edit={@is_editing = true} on.delete={await remove()}/>
  if @is_editing {
    <NotesDialog id={id} person={person} on.close={@is_editing = false}/>
  }
}

view NotesDialog(id: Str, person: Person, on.close) {
  var draft = Draft.of(person.notes)

  <FormDialog title="Who is this?" on.close={on.close()}>
    <form
      edits={edit @draft}
      key={person.id}
      on.submit={
        await Server.work.describe(id, person.id, form)
        on.close()
      }
    >
      <Field
        label="What you call them"
        placeholder="The cooper's daughter"
        value={edit @draft.name}
        autofocus
      />
      <TextArea label="Your reasoning" value={edit @draft.note}/>
      <small class="muted">
        "These aren't marked. Your tutor can read them, and so can the class once you've handed in and the exercise has closed."
      </small>
      <SaveOrCancel on.cancel={on.close()}/>
    </form>
  </FormDialog>
}
