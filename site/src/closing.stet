// Closing an exercise, and the warnings about copies that it would give away.
import widgets/dialog
import ../../src/copies { GivenAway }
import ../../src/stages

pub view CloseButton(id: Str) {
  var warnings: List<Text>? = none  // This is none except while the question is shown.

  <button class="primary" on.click={@warnings = await fetch_warnings(id)}>
    "Close the exercise"
  </button>
  if @warnings is some(lines) {
    <dialog.AlertDialog aria-label="Close this exercise?" on.close={@warnings = none}>
      <h2>"Close this exercise?"</h2>
      <p>
        "Nobody can hand in after that. The class will see your solution and each other's work, so it can't be opened again."
      </p>
      <Warnings lines={lines}/>
      <footer>
        <button type="button" on.click={@warnings = none}>"Cancel"</button>
        <button
          type="button"
          class="primary"
          on.click={
            await Server.stages.close(id)
            @warnings = none
          }
        >
          "Close it"
        </button>
      </footer>
    </dialog.AlertDialog>
  }
}

// A warning never stops a close, and nor does a failure to get them.
fn fetch_warnings(id: Str) -> List<Text> {
  found = await Server.copies.given_away(id) catch _ {
    return ["The check for copies failed, so closing this may give one away."]
  }

  found.map(warning)
}

// For an exercise that will close by itself, with no question asked.
pub view StandingWarnings(id: Str) {
  live found = Server.copies.given_away(id)

  <Warnings lines={(@found else []).map(warning)}/>
}

view Warnings(lines: [Text]) {
  for i, line in lines key i { <p class="alert warning given-away">{line}</p> }
}

fn warning(other: GivenAway) -> Text {
  "Closing this gives away the answer to “{other.title}” in {other.class_title}, which hasn't closed."
}
