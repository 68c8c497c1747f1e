// The top of each of an exercise's screens.
import icons { Icon }
import router
import ../../src/exercises { Overview }
import ./closing { StandingWarnings }
import ./exercise_controls { TutorControls }
import ./exercise_list { StageBadge }

pub view ExerciseHeader(exercise: Overview) {
  <title>{exercise.details.title}</title>
  <header class="exercise-header">
    <div>
      <a class="back" href="/classes/{exercise.class_id}">
        <Icon name={icons.arrow_left}/>
        {exercise.class_title}
      </a>
      <div class="row">
        <h1>{exercise.details.title}</h1>
        <StageBadge stage={exercise.stage} closes_at={exercise.details.closes_at}/>
      </div>
    </div>
    if exercise.is_mine { <TutorControls exercise={exercise}/> }
  </header>
  if exercise.is_mine and exercise.stage is :open and exercise.details.closes_at is not none {
    <StandingWarnings id={exercise.id}/>
  }
  if exercise.is_mine or exercise.stage is :closed {
    <nav class="sections" aria-label="This exercise">
      <SectionLink section={none} href="/exercises/{exercise.id}">
        if exercise.is_mine { "Try it out" } else { "Your work" }
      </SectionLink>
      <SectionLink section="solution" href="/exercises/{exercise.id}/solution">
        "The true lives"
      </SectionLink>
      if exercise.stage is not :draft {
        <SectionLink section="results" href="/exercises/{exercise.id}/results">
          "Class results"
        </SectionLink>
      }
    </nav>
  }
}

// `section` is what follows the exercise's id in the address.
view SectionLink(section: Str?, children: view(), ...a) {
  <a aria-current={if router.segments().get(2) == section { "page" }} ...>
    children()
  </a>
}

pub view Introduction(exercise: Overview) {
  if not exercise.details.introduction.is_blank() {
    <p class="introduction">{exercise.details.introduction}</p>
  }
}
