// The top of each of an exercise's screens.
import icons { Icon }
import ../../src/exercises { Overview }
import ./exercise_controls { TutorControls }
import ./exercise_list { StageBadge }

pub view ExerciseHeader(exercise: Overview) {
  <title>{exercise.details.title}</title>
  <header class="exercise-header">
    <div>
      <a class="back" href="/classes/{exercise.class_id}">
        <Icon name={icons.arrow_left}/>
        {exercise.class_title}
      </a>
      <div class="row">
        <h1>{exercise.details.title}</h1>
        <StageBadge stage={exercise.stage} closes_at={exercise.details.closes_at}/>
      </div>
    </div>
    if exercise.is_mine { <TutorControls exercise={exercise}/> }
  </header>
}

pub view Introduction(exercise: Overview) {
  if not exercise.details.introduction.is_blank() {
    <p class="introduction">{exercise.details.introduction}</p>
  }
}
