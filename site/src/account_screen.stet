// A user's own account.
import editing { Draft }
import locale
import time { TimeOfDay }
import widgets/toasts
import ../../share/roles { Role }
import ../../src/account { Profile }
import ./layout { Field, Shell }

view AccountScreen() at "/account" in Shell {
  live profile = await Server.account.profile()
  live email = await Server.account.my_email()
  live may_change_role = await Server.account.may_change_role()

  <title>"Your account"</title>
  <hgroup>
    <h1>"Your account"</h1>
    <p>"{@profile.role.title}, signed in as {@email}"</p>
  </hgroup>
  <div class="with-aside">
    <ProfileForm profile={@profile} may_change_role={@may_change_role}/>
    <PasswordForm/>
  </div>
}

view ProfileForm(profile: Profile, may_change_role: Bool) {
  var draft = Draft.of(profile)
  var device_zone = locale.zone_name()

  <form
    class="card"
    edits={edit @draft}
    key={1}
    on.submit={
      await Server.account.update(form)
      toasts.show("Your profile has been saved.")
    }
  >
    <h2>"Profile"</h2>
    <Field label="Name" value={edit @draft.name} required autocomplete="name"/>
    if may_change_role {
      <fieldset class="options">
        <legend>"I use this app as"</legend>
        for role in Role.all key role {
          <label>
            <input type="radio" value={role.name} checked={edit @draft.role}/>
            <span>{role.title} <small>{role.purpose}</small></span>
          </label>
        }
      </fieldset>
    }
    <div class="row">
      <p>"Time zone: {@draft.time_zone.text()}"</p>
      if @device_zone is some(zone) and zone != @draft.time_zone.text() {
        <button type="button" class="small" on.click={@draft.time_zone.set(zone)}>
          "Use {zone}"
        </button>
      }
    </div>
    if @draft.role.value() is some(:employee) {
      <label>
        "My day ends at"
        <select value={edit @draft.day_ends_at}>
          for hour in 0..=12 { <option value={hour}>{hour_in_words(hour)}</option> }
        </select>
      </label>
      <p class="small-print">
        "If you work past midnight, choose an hour after your shift ends. Until then, today is still the day before. Changing this doesn't move any entry."
      </p>
    }
    <footer><button class="primary">"Save profile"</button></footer>
  </form>
}

fn hour_in_words(hour: Int) -> Text {
  match hour {
    0 => "Midnight"
    12 => "Noon"
    else => locale.time(TimeOfDay { hour, minute: 0, second: 0, ms: 0 })
  }
}

view PasswordForm() {
  var is_changed = false

  <form
    class="card"
    on.submit={
      @is_changed = false
      await Server.account.change_password(form)
      form.reset()
      @is_changed = true
    }
  >
    <h2>"Password"</h2>
    <Field
      label="Current password"
      name="old_password"
      type="password"
      required
      autocomplete="current-password"
    />
    <Field
      label="New password"
      name="new_password"
      type="password"
      required
      autocomplete="new-password"
    />
    <button>"Change password"</button>
    <p role="status">
      if @is_changed { "Your password has been changed." }
    </p>
  </form>
}
