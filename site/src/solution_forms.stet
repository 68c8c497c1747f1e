// The forms in which a tutor writes a life or an entry. `id` is the exercise's.
import editing { Draft }
import ../../share/records { Kind }
import ../../share/solution { Answer, Life, Portrait, Solution, Written }
import ../../src/writing
import ./layout { Field, FormDialog, SaveOrCancel, TextArea }

pub view NewLife(id: Str, on.close) {
  var draft = Draft<Portrait>.blank()

  <FormDialog title="A new life" on.close={on.close()}>
    <form
      edits={edit @draft}
      key={id}
      on.submit={
        _ = await Server.writing.add_life(id, form)
        form.reset()
        on.close()
      }
    >
      <LifeFields draft={edit @draft}/>
      <SaveOrCancel on.cancel={on.close()}/>
    </form>
  </FormDialog>
}

pub view EditLife(id: Str, life: Life, on.close) {
  var draft = Draft.of(life.portrait)

  <FormDialog title="Edit this life" on.close={on.close()}>
    <form
      edits={edit @draft}
      key={life.id}
      on.submit={
        await Server.writing.update_life(id, life.id, form)
        on.close()
      }
    >
      <LifeFields draft={edit @draft}/>
      <SaveOrCancel on.cancel={on.close()}/>
    </form>
  </FormDialog>
}

view LifeFields(edit draft: Draft<Portrait>) {
  <p class="muted">"Students don't see this until the exercise closes."</p>
  <Field
    label="What you call them"
    placeholder="The weaver's daughter"
    value={edit @draft.name}
    required
    autofocus
  />
  <TextArea label="Their story" value={edit @draft.story}/>
}

// The name is filled in from the last entry, since it's much the same in all of them.
pub view NewEntry(id: Str, solution: Solution, life_id: Int, on.close) {
  var draft = Draft<Answer>.blank().preset((edit new) => {
    new.life_id.set(life_id)
    new.record.kind.set(:baptism)
    if solution.entries.max_by(it => it.id) is some(last) {
      new.record.name.set(last.answer.record.name)
    }
  })

  <FormDialog title="A new entry" on.close={on.close()}>
    <form
      edits={edit @draft}
      key={life_id}
      on.submit={
        await Server.writing.add_entry(id, form)
        form.reset()
        on.close()
      }
    >
      <EntryFields draft={edit @draft} lives={solution.lives}/>
      <SaveOrCancel on.cancel={on.close()}/>
    </form>
  </FormDialog>
}

pub view EditEntry(id: Str, lives: [Life], written: Written, on.close) {
  var draft = Draft.of(written.answer)

  <FormDialog title="Edit this entry" on.close={on.close()}>
    <form
      edits={edit @draft}
      key={written.id}
      on.submit={
        await Server.writing.update_entry(id, written.id, form)
        on.close()
      }
    >
      <EntryFields draft={edit @draft} lives={lives}/>
      <SaveOrCancel on.cancel={on.close()}/>
    </form>
  </FormDialog>
}

view EntryFields(edit draft: Draft<Answer>, lives: [Life]) {
  <div class="side-by-side">
    <label>
      "Kind of record"
      <select value={edit @draft.record.kind} autofocus>
        for kind in Kind.all { <option value={kind.name}>{kind.label}</option> }
      </select>
    </label>
    <Field label="Year of the record" inputmode="numeric" value={edit @draft.record.year} required/>
    <Field label="Name as written" value={edit @draft.record.name} required/>
    <Field label="Place" value={edit @draft.record.place}/>
  </div>
  <TextArea label="What it says" value={edit @draft.record.details}/>

  // A message about these years goes here. At the form's end, it would begin with "Record born:".
  <div class="side-by-side" form-part={edit @draft.record.born}>
    <Field
      label="Earliest year of birth"
      inputmode="numeric"
      value={edit @draft.record.born.earliest}
      required
    />
    <Field
      label="Latest year of birth"
      inputmode="numeric"
      value={edit @draft.record.born.latest}
      required
    />
  </div>
  if @draft.record.value() is some(record) {
    <small class="muted">"That makes them {record.age_text()} in {record.year}."</small>
  }
  <fieldset class="private">
    <legend>"Hidden until the exercise closes"</legend>
    <label>
      "Whom it describes"
      <select value={edit @draft.life_id}>
        for life in lives { <option value={life.id}>{life.portrait.name}</option> }
      </select>
    </label>
    <TextArea label="How to tell" value={edit @draft.clue}/>
  </fieldset>
}
