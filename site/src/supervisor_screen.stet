// A supervisor's only screen: the support that's agreed for each of their employees.
import avatar { Avatar }
import icons { Icon }
import ../../src/agreed
import ../../src/team
import ./agreed_tasks { AgreedTasks }
import ./layout { Shell }
import ./membership { Invitations, LeaveButton, NoTeamsYet }

view SupervisorScreen() at "/support" in Shell {
  live agreements = await Server.agreed.for_my_teams()
  live invitations = await Server.team.invitations()

  <title>"Agreed support"</title>
  <header>
    <hgroup>
      <h1>"Agreed support"</h1>
      <p>"What each person has in place now. Their daily check-ins are private."</p>
    </hgroup>
    if not @agreements.is_empty() {
      <button class="screen-only" on.click={Window.print()}>
        <Icon name={icons.printer}/>
        "Print"
      </button>
    }
  </header>
  <Invitations invitations={@invitations}/>
  if @agreements.is_empty() and @invitations.is_empty() { <NoTeamsYet/> }
  for agreement in @agreements.sorted_by(it => it.name.lower_ascii()) {
    <article class="card stack">
      <div class="row">
        <Avatar name={agreement.name}/>
        <h2>{agreement.name}</h2>
        <div class="end">
          <LeaveButton employee_id={agreement.employee_id} name={agreement.name}/>
        </div>
      </div>
      <AgreedTasks tasks={agreement.tasks}/>
    </article>
  }
}
