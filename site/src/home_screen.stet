// The first screen lists the classes that someone teaches or attends.
import ../../src/account
import ../../src/classes
import ./layout { Field, Shell }

view HomeScreen() at "/" in Shell {
  live my_classes = await Server.classes.mine()
  live is_tutor = await Server.account.is_tutor()

  <main class="flow">
    <h1>"Your classes"</h1>
    <ul class="classes">
      for class in @my_classes { <li class="card"><h2>{class.title}</h2></li> }
    </ul>
    if @is_tutor { <StartClassForm/> }
  </main>
}

view StartClassForm() {
  <form
    class="card"
    on.submit={
      _ = await Server.classes.start(form)
      form.reset()
    }
  >
    <Field label="Name of the class" name="title" required autocomplete="off"/>
    <footer><button>"Start a class"</button></footer>
  </form>
}
