// A class's exercises, as the first screen and the class's own list them.
import locale
import ../../src/classes { ListedClass }
import ../../src/exercises { ListedExercise }
import ../../src/state { Stage }

pub view ExerciseList(class: ListedClass) {
  if class.exercises.is_empty() { <p class="empty">"There are no exercises yet."</p> }
  <ul class="list exercises">
    for exercise in class.exercises {
      <li>
        <div>
          <a href={address(class, exercise)}>{exercise.title}</a>
          <small>{exercise.progress}</small>
        </div>
        <StageBadge stage={exercise.stage} closes_at={exercise.closes_at}/>
      </li>
    }
  </ul>
}

// Leads to the screen that someone most likely wants.
fn address(class: ListedClass, exercise: ListedExercise) -> Href {
  if not class.is_mine { return "/exercises/{exercise.id}" }
  if exercise.stage is :draft { return "/exercises/{exercise.id}/solution" }
  "/exercises/{exercise.id}/results"
}

pub view StageBadge(stage: Stage, closes_at: Moment?) {
  match stage {
    :draft => <span class="badge warning">"Draft"</span>
    :open => <span class="badge success">
      if closes_at is some(at) { "Open until {locale.date_time(at)}" } else { "Open" }
    </span>
    :closed => <span class="badge">"Closed"</span>
  }
}
