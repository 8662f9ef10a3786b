// Where an employee chooses her coach and her supervisor, and checks what they can see.
import avatar { Avatar }
import browser
import calls
import icons { Icon }
import widgets/dialog
import widgets/toasts
import ../../share/roles { Seat }
import ../../src/agreed
import ../../src/team { Place }
import ./agreed_tasks { AgreedTasks }
import ./layout { Field, Shell }
import ./membership { Invitations }

view TeamScreen() at "/team" in Shell {
  live places = await Server.team.places()
  live preview = await Server.agreed.preview()
  live invitations = await Server.team.invitations()

  <title>"My team"</title>
  <hgroup>
    <h1>"My team"</h1>
    <p>"Nobody sees anything of yours unless you invite them. You can remove them at any time."</p>
  </hgroup>
  <Invitations invitations={@invitations}/>
  <div class="columns">
    for place in @places { <PlaceCard place={place}/> }
  </div>
  <section>
    <hgroup>
      <h2>"What your supervisor sees"</h2>
      <p>"Your name and this list. There is nothing else."</p>
    </hgroup>
    <div class="card"><AgreedTasks tasks={@preview.tasks}/></div>
  </section>
}

table can_see(seat: Seat) -> Str {
  :coach      => "Sees your tasks, their support, your shifts, and entries that you share."
  :supervisor => "Sees your tasks and your agreed support."
}

table cannot_see(seat: Seat) -> Str {
  :coach      => "Never sees your other entries, your runs or your offers."
  :supervisor => "Never sees your entries, your runs, your offers, your shifts or your visits."
}

table after_removal(seat: Seat) -> Str {
  :coach      => "They will no longer see anything of yours. Their visits are canceled, and every entry becomes private again."
  :supervisor => "They will no longer see anything of yours. You can invite them again later."
}

view PlaceCard(place: Place) {
  live seat = place.seat
  live decision = calls.deciding_on(place)

  fn remove(name: Text) {
    if await dialog.confirm("Remove {name}?", detail: after_removal(@seat), accept: "Remove") {
      await Server.team.remove(@decision.seen)
    }
  }

  <article class="card stack" id="seat-{@seat.name}">
    <h2>"My {@seat.noun}"</h2>
    <p class="sight"><Icon name={icons.eye}/>{can_see(@seat)}</p>
    <p class="sight"><Icon name={icons.eye_off}/>{cannot_see(@seat)}</p>
    <hr/>
    match place.occupant {
      :nobody => <InviteForm seat={@seat}/>
      :invited(email) => {
        <Waiting seat={@seat} email={email} on.withdraw={await Server.team.remove(@decision.seen)}/>
      }
      :joined(name, email) => {
        <div class="row">
          <Avatar name={name}/>
          <p class="who"><strong>{name}</strong><small>{email}</small></p>
          <button class="end" aria-label="Remove {name}" on.click={await remove(name)}>
            "Remove"
          </button>
        </div>
      }
    }
  </article>
}

view InviteForm(seat: Seat) {
  <form key={seat} on.submit={await Server.team.invite(seat, form)}>
    <Field label="Your {seat.noun}'s email" name="email" type="email" required autocomplete="off"/>
    <button class="primary">"Invite my {seat.noun}"</button>
  </form>
}

// The app sends no mail here, since a mistyped address would tell a stranger that she has a coach.
// It gives her the words to send.
view Waiting(seat: Seat, email: Str, on.withdraw) {
  var site = ""
  live message = "I have invited you to Support at My Pace. Please go to {@site} and sign in as {email}. If you are new, create an account as a {seat.noun}."

  task find_site { @site = browser.window.origin }

  fn copy_message() {
    is_copied = await Clipboard.write(@message)
    toasts.show(
      if is_copied { "Copied." } else { "That couldn't be copied. Select the text instead." }
    )
  }

  <p class="who"><strong>"Waiting for {email} to accept"</strong></p>
  <p class="small-print">"We haven't emailed them. You could send them this:"</p>
  <p class="note">{@message}</p>
  <div class="row">
    <button aria-label="Copy the message for {email}" on.click={await copy_message()}>
      "Copy the message"
    </button>
    <button
      class="ghost"
      aria-label="Withdraw the invitation to {email}"
      on.click={await on.withdraw()}
    >
      "Withdraw the invitation"
    </button>
  </div>
}
