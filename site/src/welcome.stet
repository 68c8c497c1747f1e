// What a visitor sees until they sign in.
import ../../share/records { Record, Years }
import ./cards { EntryCard, PersonSummary }
import ./sign_in { SignInForm }
import ./timeline

pub view Welcome() {
  <main class="welcome">
    <div class="stack">
      <h1>"Which Mary Is Which"</h1>
      <p class="lede">
        "One parish, one name, and a heap of baptisms, marriages and census returns. Sort them into separate lives, and see where the dates can't fit."
      </p>
      <Example/>
    </div>
    <SignInForm/>
  </main>
}

const example: List<Record> = [
  Record {
    kind: :marriage,
    year: 1868,
    name: "Mary Walsh",
    place: "Ardmore",
    details: "Of full age, daughter of Thomas Walsh, weaver.",
    born: Years { earliest: 1826, latest: 1847 },
  },
  Record {
    kind: :census,
    year: 1901,
    name: "Mary Power",
    place: "Ardmore",
    details: "Widow, aged 55.",
    born: Years { earliest: 1842, latest: 1853 },
  },
]

view Example() {
  live entries = records.numbered(example)
  live scale = timeline.scale_for(example)

  <section class="person wide-only" aria-label="An example">
    <PersonSummary id={1} name="The weaver's daughter?" note="" entries={@entries} scale={@scale}/>
    for entry in @entries {
      <EntryCard entry={entry} among={@entries} scale={@scale}/>
    }
  </section>
}
