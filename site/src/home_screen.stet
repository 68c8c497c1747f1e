// The first screen lists the classes that someone teaches or attends.
import router
import ../../src/account
import ../../src/classes { ListedClass }
import ./exercise_list { ExerciseList }
import ./layout { Field, Shell }

view HomeScreen() at "/" in Shell {
  live my_classes = await Server.classes.mine()
  live is_tutor = await Server.account.is_tutor()

  <main class="flow">
    <h1>"Your classes"</h1>
    <div class="columns">
      <div class="wide stack classes">
        if @my_classes.is_empty() {
          <p class="empty">
            if @is_tutor {
              "Start a class, and you'll get a code to give to your students."
            } else {
              "You aren't in a class yet. Ask your tutor for its code."
            }
          </p>
        }
        for class in @my_classes { <ClassCard class={class}/> }
      </div>
      <div class="stack">
        if @is_tutor { <StartClassForm/> }
        <JoinClassForm/>
      </div>
    </div>
  </main>
}

view ClassCard(class: ListedClass) {
  <article class="card stack">
    <hgroup>
      <h2><a href="/classes/{class.id}">{class.title}</a></h2>
      <p>
        if class.is_mine { "You teach this class" } else { "Taught by {class.tutor}" }
      </p>
    </hgroup>
    <ExerciseList class={class}/>
    if class.is_mine {
      <p><a class="button" href="/classes/{class.id}">"Add exercises and students"</a></p>
    }
  </article>
}

view StartClassForm() {
  <form
    class="card"
    on.submit={
      id = await Server.classes.start(form)
      form.reset()
      router.push("/classes/{id}")
    }
  >
    <Field label="Name of a new class" name="title" required autocomplete="off"/>
    <button class="primary">"Start the class"</button>
  </form>
}

view JoinClassForm() {
  <form
    class="card"
    on.submit={
      id = await Server.classes.join(form)
      form.reset()
      router.push("/classes/{id}")
    }
  >
    <Field label="Class code" name="code" placeholder="ABCD-2345" required autocomplete="off"/>
    <button>"Join the class"</button>
  </form>
}
