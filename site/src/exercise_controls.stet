// What a tutor does to an exercise as a whole.
import calls
import editing { Draft }
import icons { Icon }
import router
import widgets/dialog
import widgets/menus
import widgets/toasts
import ../../src/classes { ListedClass }
import ../../src/exercises { Overview }
import ../../src/stages
import ./closing { CloseButton }
import ./layout { Field, FormDialog, SaveOrCancel, TextArea }

pub view TutorControls(exercise: Overview) {
  live decision = calls.deciding_on(exercise.draft)
  live my_classes = Server.classes.mine()
  var is_editing = false

  action copy_to(class: ListedClass) {
    skip if running

    id = await Server.exercises.copy_to(exercise.id, class.id)
    toasts.show("This is the copy, a draft in {class.title}.")
    router.push("/exercises/{id}/solution")
  }

  action delete() {
    skip if running

    detail = "Its lives and entries go with it."
    if await dialog.confirm(
      "Delete this draft?",
      detail: detail,
      accept: "Delete",
      is_destructive: true,
    ) {
      await Server.exercises.delete(exercise.id, @decision.seen)
      router.replace("/classes/{exercise.class_id}")
    }
  }

  <div class="row">
    <button class="ghost" on.click={@is_editing = true}>
      <Icon name={icons.settings_2}/>"Details"
    </button>
    <StageButton exercise={exercise}/>
    <menus.Menu aria-label="More" class="ghost icon">
      view label() { <Icon name={icons.ellipsis}/> }
      for class in (@my_classes else []) if class.is_mine {
        <menus.MenuItem on.click={copy_to(class)}>"Copy to {class.title}"</menus.MenuItem>
      }
      if exercise.stage is :open {
        <menus.MenuItem on.click={await Server.stages.take_back(exercise.id)}>
          "Take back to a draft"
        </menus.MenuItem>
      }
      if exercise.stage is :draft {
        <menus.MenuItem on.click={delete()}>"Delete this draft"</menus.MenuItem>
      }
    </menus.Menu>
  </div>
  if @is_editing {
    <DetailsDialog exercise={exercise} on.close={@is_editing = false}/>
  }
}

view StageButton(exercise: Overview) {
  fn open() {
    detail = "Students will see the entries. Once one of them has begun, you can't change any."
    if await dialog.confirm("Open this exercise?", detail: detail, accept: "Open it") {
      await Server.stages.open(exercise.id)
    }
  }

  if exercise.stage is :draft {
    <button class="primary" on.click={await open()}>"Open to the class"</button>
  } else if exercise.stage is :open {
    <CloseButton id={exercise.id}/>
  }
}

view DetailsDialog(exercise: Overview, on.close) {
  var draft = Draft.of(exercise.details)

  <FormDialog title="The exercise's details" on.close={on.close()}>
    <form
      edits={edit @draft}
      key={exercise.id}
      on.submit={
        await Server.exercises.update(exercise.id, form)
        on.close()
      }
    >
      <Field label="Title" value={edit @draft.title} required autofocus/>
      <TextArea label="Introduction" value={edit @draft.introduction}/>
      if exercise.stage is not :closed {
        <div>
          <Field label="Closes by itself at" type="datetime-local" value={edit @draft.closes_at}/>
          <small class="muted">"Leave this blank to close it yourself."</small>
        </div>
        <div>
          <label>
            <input type="checkbox" checked={edit @draft.holds_marks}/>
            "Keep marks back until it closes"
          </label>
          <small class="muted">
            "Otherwise students see theirs as they hand in, and could tell the others."
          </small>
        </div>
      }
      <SaveOrCancel on.cancel={on.close()}/>
    </form>
  </FormDialog>
}
