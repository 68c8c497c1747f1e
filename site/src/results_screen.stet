// How the class has done, and one student's work.
import icons { Icon }
import locale
import ../../share/records { Record }
import ../../src/confusion { ConfusedPair }
import ../../src/exercises
import ../../src/namesakes
import ../../src/results { Results }
import ./exercise_header { ExerciseHeader }
import ./layout { Address, Shell }
import ./marks { MarkedWork }
import ./results_tables { EntriesTable, EntryLine, StudentsTable }

view ResultsScreen(id: Text) at "/exercises/{id}/results" in Shell {
  live exercise = await Server.exercises.overview(id)
  live found = await Server.results.of_class(id)
  live addresses = await Server.namesakes.in_exercise(id)
  live marks = @found.standings.filter_map(standing => standing.percent)

  <main class="desk">
    <ExerciseHeader exercise={@exercise}/>
    <dl class="stats">
      <div>
        <dt>"Handed in"</dt>
        <dd>
          if @exercise.is_mine {
            "{@marks.size} of {@found.standings.size}"
          } else {
            "{@marks.size}"
          }
        </dd>
      </div>
      <div>
        <dt>"Average mark"</dt>
        <dd>
          if @marks.is_empty() { "–" } else { "{@marks.sum() / @marks.size}%" }
        </dd>
      </div>
      <div><dt>"Got every life right"</dt><dd>"{@marks.count(mark => mark == 100)}"</dd></div>
    </dl>
    <div class="results">
      <div class="stack">
        if @marks.is_empty() {
          <p class="empty">
            "The entries that are most often confused will be here once someone hands in."
          </p>
        } else if @found.pairs.is_empty() {
          <p class="empty">"Nobody who has handed in confused any entries."</p>
        } else {
          <Confusions found={@found} handed_in={@marks.size}/>
        }
      </div>
      <section>
        <h2>"Students"</h2>
        <StudentsTable id={id} found={@found} addresses={@addresses}/>
      </section>
    </div>
  </main>
}

view Confusions(found: Results, handed_in: Int) {
  <section>
    <h2>"Entries most often confused"</h2>
    <p class="muted">
      "How often each entry was wrongly "
      <span class="badge danger">"merged"</span>
      " with another, or "
      <span class="badge warning">"split"</span>
      " from one, in all the work that was handed in."
    </p>
    <EntriesTable found={found}/>
  </section>
  <section>
    <h2>"Pairs to go over in class"</h2>
    <ul class="pairs">
      for pair in found.pairs key (pair.first, pair.second) {
        <PairCard pair={pair} records={found.records} handed_in={handed_in}/>
      }
    </ul>
  </section>
}

view PairCard(pair: ConfusedPair, records: [Record], handed_in: Int) {
  <li class="card">
    <p class="row">
      if pair.is_one_life {
        <span class="badge warning">"Split by {pair.students} of {handed_in}"</span>
        <small class="muted">"They're one person."</small>
      } else {
        <span class="badge danger">"Merged by {pair.students} of {handed_in}"</span>
        <small class="muted">"They're two people."</small>
      }
    </p>
    for number in [pair.first, pair.second] {
      <EntryLine number={number} record={records[number - 1]}/>
    }
  </li>
}

view StudentScreen(id: Text, student_id: Text) at "/exercises/{id}/results/{student_id}" in Shell {
  live exercise = await Server.exercises.overview(id)
  live found = await Server.results.of_student(id, student_id)
  live addresses = await Server.namesakes.in_exercise(id)

  <main class="desk">
    <ExerciseHeader exercise={@exercise}/>
    <hgroup>
      <a class="back" href="/exercises/{id}/results">
        <Icon name={icons.arrow_left}/>"The whole class"
      </a>
      <h2>"{@found.name}'s work"</h2>
      <Address email={@addresses.get(student_id)}/>
      <p>
        if @found.page.handed_in_at is some(at) {
          "Handed in on {locale.date_time(at)}"
        } else {
          "This hasn't been handed in, and is marked as it stands."
        }
      </p>
    </hgroup>
    <MarkedWork page={@found.page}/>
  </main>
}
