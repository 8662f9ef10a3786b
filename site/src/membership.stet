// How a coach or a supervisor joins an employee's team, and leaves it.
import router
import widgets/dialog
import ../../src/access { Invitation }
import ../../src/team

pub view Invitations(invitations: List<Invitation>) {
  for invitation in invitations {
    <article class="card row invitation">
      <div>
        <h2>"{invitation.name} invites you to be their {invitation.seat.noun}"</h2>
        <p class="muted">"Sent from {invitation.email}"</p>
      </div>
      <div class="row end">
        <button
          class="primary"
          aria-label="Accept {invitation.name}'s invitation"
          on.click={await Server.team.respond(invitation.employee_id, invitation.seat, true)}
        >
          "Accept"
        </button>
        <button
          aria-label="Decline {invitation.name}'s invitation"
          on.click={await Server.team.respond(invitation.employee_id, invitation.seat, false)}
        >
          "Decline"
        </button>
      </div>
    </article>
  }
}

pub view NoTeamsYet() {
  <p class="empty">
    "You aren't on anyone's team yet. An employee invites you from their own account, by your email address, and the invitation appears here."
  </p>
}

pub view LeaveButton(employee_id: Text, name: Str) {
  fn leave() {
    detail = "You will no longer see anything of theirs, unless they invite you again."
    if await dialog.confirm("Leave {name}'s team?", detail: detail, accept: "Leave") {
      await Server.team.leave(employee_id)
      router.replace("/")
    }
  }

  <button class="small screen-only" aria-label="Leave {name}'s team" on.click={await leave()}>
    "Leave this team"
  </button>
}
