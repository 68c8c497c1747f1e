// Where a tutor writes an exercise.
import ../../src/exercises
import ./exercise_header { ExerciseHeader, Introduction }
import ./layout { Shell }

view SolutionScreen(id: Text) at "/exercises/{id}/solution" in Shell {
  live exercise = await Server.exercises.overview(id)

  <main class="desk">
    <ExerciseHeader exercise={@exercise}/>
    <Introduction exercise={@exercise}/>
  </main>
}
