// The classes whose tutor has gone, which an admin can give to someone else.
import widgets/dialog
import widgets/menus
import widgets/toasts
import ../../src/handover { Tutorless }
import ../../src/people { ListedAccount }

pub view TutorlessClasses(everyone: [ListedAccount]) {
  live listed = Server.handover.tutorless()

  if @listed is some(classes) and not classes.is_empty() {
    <h2>"Classes whose tutor has gone"</h2>
    <ul class="list tutorless" tabindex="-1">
      for class in classes { <TutorlessRow class={class} everyone={everyone}/> }
    </ul>
  }
}

view TutorlessRow(class: Tutorless, everyone: [ListedAccount]) {
  <li>
    <div>{class.title}<small>"Was taught by {class.tutor}"</small></div>
    <menus.Menu aria-label="Give {class.title} to…">
      view label() { "Give to…" }
      for account in everyone if account.can_take_a_class {
        <menus.MenuItem on.click={give(class, account)}>
          "{account.name} ({account.email})"
        </menus.MenuItem>
      }
    </menus.Menu>
  </li>
}

// This is outside the row, which goes if another admin gives the class away during the question.
action give(class: Tutorless, account: ListedAccount) {
  overlap if running

  question = "Give {class.title} to {account.name}?"
  detail = "They'll have its students, drafts and solutions. {class.tutor} won't get it back, even as a tutor again."
  if await dialog.confirm(question, detail: detail, accept: "Give it") {
    await Server.handover.give(class.id, account.id)
    toasts.show("{account.name} now teaches {class.title}.", kind: :success)
  }
}
