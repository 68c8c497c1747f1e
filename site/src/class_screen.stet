// One class. A student also sees their average, and its tutor its code, its students and theirs.
import avatar { Avatar }
import editing { Draft }
import icons { Icon }
import router
import widgets/dialog
import ../../src/averages { Average }
import ../../src/classes { ListedClass, Register, RegisteredStudent }
import ../../src/exercises
import ../../src/namesakes { Addresses }
import ./exercise_list { ExerciseList }
import ./layout { Address, Field, FormDialog, SaveOrCancel, Shell }

view ClassScreen(id: Text) at "/classes/{id}" in Shell {
  live page = await Server.classes.one(id)
  live addresses = await Server.namesakes.in_class(id)
  var is_renaming = false

  <title>{@page.class.title}</title>
  <main class="flow">
    <header>
      <hgroup>
        <h1>{@page.class.title}</h1>
        <p>"Taught by {@page.class.tutor}"</p>
        if not @page.class.is_mine {
          <p class="average">{average_line("Your average is", @page.average)}</p>
        }
      </hgroup>
      if @page.class.is_mine {
        <button class="ghost" on.click={@is_renaming = true}>"Rename"</button>
      }
    </header>
    <div class="columns">
      <section class="wide">
        <h2>"Exercises"</h2>
        <ExerciseList class={@page.class}/>
        if @page.class.is_mine { <NewExerciseForm class_id={id}/> }
      </section>
      if @page.register is some(register) {
        <RegisterPanel class_id={id} register={register} addresses={@addresses}/>
      }
    </div>
  </main>
  if @is_renaming {
    <RenameDialog class={@page.class} on.close={@is_renaming = false}/>
  }
}

fn average_line(opening: Str, average: Average?) -> Text {
  Average { percent, exercise_count } = average else return "No marks yet"
  "{opening} {percent}% over {exercise_count.with_noun("exercise", "exercises")}"
}

view RenameDialog(class: ListedClass, on.close) {
  var draft = Draft.of(class.title)

  <FormDialog title="Rename the class" on.close={on.close()}>
    <form
      edits={edit @draft}
      key={class.id}
      on.submit={
        await Server.classes.rename(class.id, form)
        on.close()
      }
    >
      <Field label="Name of the class" value={edit @draft} required autofocus/>
      <SaveOrCancel on.cancel={on.close()}/>
    </form>
  </FormDialog>
}

view NewExerciseForm(class_id: Str) {
  <form
    class="card"
    on.submit={
      id = await Server.exercises.create(class_id, form)
      form.reset()
      router.push("/exercises/{id}/solution")
    }
  >
    <Field label="Title of a new exercise" name="title" required autocomplete="off"/>
    <footer>
      <button class="primary">"Write it"</button>
      <button
        type="button"
        on.click={
          id = await Server.exercises.create_sample(class_id)
          router.push("/exercises/{id}/solution")
        }
      >
        "Start from the sample"
      </button>
    </footer>
  </form>
}

view RegisterPanel(class_id: Str, register: Register, addresses: Addresses) {
  fn change_code() {
    detail = "The old one will stop working. Students who have joined stay in the class."
    if await dialog.confirm("Change the class code?", detail: detail, accept: "Change it") {
      await Server.classes.change_code(class_id)
    }
  }

  <section>
    <h2>"Students"</h2>
    <div class="card join-code">
      <p class="muted">"They create an account, and then join with this code."</p>
      <code>{register.code}</code>
      <button class="link" on.click={await change_code()}>"Change the code"</button>
    </div>
    if register.students.is_empty() { <p class="empty">"Nobody has joined yet."</p> }
    <ul class="list students" tabindex="-1">
      for student in register.students {
        <StudentRow class_id={class_id} student={student} address={addresses.get(student.id)}/>
      }
    </ul>
  </section>
}

view StudentRow(class_id: Str, student: RegisteredStudent, address: Text?) {
  live who = if address is some(email) { "{student.name} ({email})" } else { student.name }

  fn remove() {
    question = "Remove {@who} from the class?"
    detail = "Their work is kept. They can join again unless you change the code."
    if await dialog.confirm(question, detail: detail, accept: "Remove", is_destructive: true) {
      await Server.classes.remove_student(class_id, student.id)
    }
  }

  <li>
    <Avatar name={student.name}/>
    <div>
      <span>{student.name}</span>
      <Address email={address}/>
      <small>{average_line("Average", student.average)}</small>
    </div>
    <button class="ghost icon" aria-label="Remove {@who}" on.click={await remove()}>
      <Icon name={icons.user_minus}/>
    </button>
  </li>
}
