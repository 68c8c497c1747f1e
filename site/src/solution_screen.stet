// An exercise's true lives. The tutor writes them here, and students read them after the close.
import calls
import icons { Icon }
import widgets/dialog
import ../../share/records { Entry }
import ../../share/solution { Life, Solution, Written }
import ../../src/exercises
import ../../src/writing
import ./cards { EditAndDelete, EntryCard, PersonSummary }
import ./chart { LivesChart, Row }
import ./exercise_header { ExerciseHeader, Introduction }
import ./layout { Shell }
import ./solution_forms { EditEntry, EditLife, NewEntry, NewLife }
import ./timeline

type OpenForm = new_life | life(id: Int) | new_entry(life_id: Int) | entry(id: Int)

view SolutionScreen(id: Text) at "/exercises/{id}/solution" in Shell {
  live exercise = await Server.exercises.overview(id)
  live page = await Server.writing.read(id)
  live solution = Solution { lives: @page.lives, entries: @page.entries }
  live rows = @page.lives.map(life => Row {
    id: life.id,
    name: life.portrait.name,
    entries: @solution.entries_of(life.id),
  })

  live may_edit = @exercise.stage is :draft
  var open_form: OpenForm? = none

  <main class="desk">
    <ExerciseHeader exercise={@exercise}/>
    <Introduction exercise={@exercise}/>
    if @may_edit {
      <div class="row">
        <button on.click={@open_form = :new_life}>
          <Icon name={icons.user_plus}/>"Add a life"
        </button>
        <p class="muted tally">
          "{@page.entries.size.with_noun("entry", "entries")} in {@page.lives.size.with_noun("life", "lives")}. "
          {@page.problem else "Students will get the entries by date, and not see whose they are."}
        </p>
      </div>
    }
    if @page.lives.is_empty() {
      <p class="empty">
        "Begin with the truth: add a life for each person who shares the name. Then write the baptisms, marriages, census entries and burials that they left behind."
      </p>
    }
    <div class="people">
      <LivesChart records={@solution.records()} rows={@rows}/>
      for life in @page.lives {
        <LifeColumn
          id={id}
          solution={@solution}
          life={life}
          may_edit={@may_edit}
          on.open={@open_form = value}
        />
      }
    </div>
  </main>
  if @may_edit and @open_form is some(form_kind) {
    <Form id={id} solution={@solution} open={form_kind} on.close={@open_form = none}/>
  }
}

view Form(id: Str, solution: Solution, open: OpenForm, on.close) {
  match open {
    :new_life => <NewLife id={id} on.close={on.close()}/>
    :life(life_id) => if solution.lives.first_where(it => it.id == life_id) is some(life) {
      <EditLife id={id} life={life} on.close={on.close()}/>
    }
    :new_entry(life_id) => <NewEntry
      id={id}
      solution={solution}
      life_id={life_id}
      on.close={on.close()}
    />
    :entry(entry_id) => if solution.entries.first_where(it => it.id == entry_id) is some(written) {
      <EditEntry id={id} lives={solution.lives} written={written} on.close={on.close()}/>
    }
  }
}

view LifeColumn(id: Str, solution: Solution, life: Life, may_edit: Bool, on.open: OpenForm) {
  live name = life.portrait.name
  live entries = solution.entries_of(life.id)
  live scale = timeline.scale_for(solution.records())
  live biography = solution.biography(life)
  live decision = calls.deciding_on(@biography)

  fn delete() {
    question = "Delete {@name}, and {@entries.size.with_noun("entry", "entries")}?"
    if await dialog.confirm(question, accept: "Delete", is_destructive: true) {
      await Server.writing.remove_life(id, @decision.seen)
    }
  }

  <section class="person" aria-label={@name} tabindex="-1">
    <PersonSummary
      id={life.id}
      name={@name}
      note={life.portrait.story}
      entries={@entries}
      scale={@scale}
    >
      view buttons() {
        if may_edit {
          <EditAndDelete what={@name} on.edit={on.open(:life(life.id))} on.delete={await delete()}/>
        }
      }
    </PersonSummary>
    for written in @biography.entries {
      <WrittenCard
        id={id}
        solution={solution}
        written={written}
        may_edit={may_edit}
        on.edit={on.open(:entry(written.id))}
      />
    }
    if may_edit {
      <button
        class="ghost"
        aria-label="Add an entry for {@name}"
        on.click={on.open(:new_entry(life.id))}
      >
        <Icon name={icons.plus}/>
        "Add an entry"
      </button>
    }
  </section>
}

view WrittenCard(id: Str, solution: Solution, written: Written, may_edit: Bool, on.edit) {
  live record = written.answer.record
  live number = (solution.entries.find(written) else 0) + 1
  live decision = calls.deciding_on(written)

  fn delete() {
    question = "Delete this {@record.kind.label.lower_ascii()} entry of {@record.year}?"
    if await dialog.confirm(question, accept: "Delete", is_destructive: true) {
      await Server.writing.remove_entry(id, @decision.seen)
    }
  }

  <EntryCard
    entry={Entry { number: @number, record: @record }}
    among={solution.entries_of(written.answer.life_id)}
    scale={timeline.scale_for(solution.records())}
  >
    view buttons() {
      if may_edit {
        <EditAndDelete what="entry {@number}" on.edit={on.edit()} on.delete={await delete()}/>
      }
    }
    if not written.answer.clue.is_blank() {
      <p class="clue"><Icon name={icons.lightbulb}/>{written.answer.clue}</p>
    }
  </EntryCard>
}
