// The list of accounts, for tutors and admins. For anyone else the query is refused, and they get
// the error page.
import widgets/toasts
import ../../src/account
import ../../src/people { ListedAccount }
import ../../src/roles { Role }
import ./layout { Field, Shell }
import ./tutorless_classes { TutorlessClasses }

view PeopleScreen() at "/people" in Shell {
  live listed = await Server.people.list()
  live is_admin = await Server.account.is_admin()

  <title>"People"</title>
  <main class="flow">
    <h1>"People"</h1>
    <ul class="list">
      for account in @listed { <AccountRow account={account}/> }
    </ul>
    if @is_admin { <TutorlessClasses everyone={@listed}/> }
    <h2>"Invite someone"</h2>
    <form
      class="card"
      on.submit={
        await Server.people.invite(form)
        form.reset()
        toasts.show("The invitation was sent.", kind: :success)
      }
    >
      <Field label="Their name" name="name" required autocomplete="off"/>
      <Field label="Their email" name="email" type="email" required autocomplete="off"/>
      <label>
        "Their role"
        <select name="role">
          for role in Role.all.filter(it => @is_admin or it is :student) key role {
            <option value={role}>{role.name}</option>
          }
        </select>
      </label>
      if @is_admin {
        <p class="muted">"An admin can demote or disable any other admin, including you."</p>
      }
      <button class="primary">"Invite"</button>
    </form>
  </main>
}

view AccountRow(account: ListedAccount) {
  <li tabindex="-1">
    <div>
      "{account.name} ({account.email})"
      <small>
        {account.role.name}
        if account.is_invited { ", invited" }
        if account.is_disabled { ", disabled" }
      </small>
    </div>
    if account.may_change {
      for role in Role.all.filter(it => it != account.role) key role {
        <button
          aria-label="Make {account.email} {role.name}"
          on.click={await Server.people.set_role(account.id, role)}
        >
          "Make {role.name}"
        </button>
      }
      verb = if account.is_disabled { "Enable" } else { "Disable" }
      <button
        aria-label="{verb} {account.email}"
        on.click={await Server.people.set_disabled(account.id, not account.is_disabled)}
      >
        {verb}
      </button>
      if account.is_invited {
        <button
          aria-label="Delete {account.email}"
          on.click={await Server.people.withdraw(account.id)}
        >
          "Delete"
        </button>
      }
    }
  </li>
}
