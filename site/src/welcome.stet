// What a visitor sees until they sign in.
import ./sign_in { SignInForm }

pub view Welcome() {
  <main class="welcome">
    <div class="stack">
      <h1>"Which Mary Is Which"</h1>
      <p class="lede">
        "One parish, one name, and a heap of baptisms, marriages and census returns. Sort them into separate lives, and see where the dates can't fit."
      </p>
    </div>
    <SignInForm/>
  </main>
}
