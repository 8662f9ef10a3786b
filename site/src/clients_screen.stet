// A coach's first screen: each employee that they support, with the tasks that need attention.
import avatar { Avatar }
import ../../share/marks { recent_days }
import ../../src/coaching { Client }
import ../../src/team
import ../../src/visits { Booking }
import ./dates { long_day }
import ./layout { Shell }
import ./membership { Invitations, NoTeamsYet }
import ./need_parts { NeedBadge }
import ./request_cards { ClientRequest }
import ./visit_card { stage_of }

view ClientsScreen() at "/employees" in Shell {
  live clients = await Server.coaching.clients()
  live invitations = await Server.team.invitations()
  live agenda = await Server.visits.agenda()

  // One whose planned time has passed goes last, so that it can't hide a task's next visit.
  live coming = @agenda
    .filter(it => stage_of(it).is_open)
    .sorted_by(it => stage_of(it) is :to_be_moved)
    .map(it => it.booking)

  <title>"Employees"</title>
  <hgroup>
    <h1>"The people you support"</h1>
    <p>"From the entries that they have shared with you for the last {recent_days} days."</p>
  </hgroup>
  <Invitations invitations={@invitations}/>
  if @clients.is_empty() and @invitations.is_empty() { <NoTeamsYet/> }
  <ul class="cards">
    for client in @clients.sorted_by(it => (turn(it), most_pressing(it), it.name.lower_ascii())) {
      <ClientCard
        client={client}
        coming={@coming.filter(it => it.employee_id == client.employee_id)}
      />
    }
  </ul>
}

// Those who have asked for a visit come first, oldest request first.
fn turn(client: Client) -> Int { client.request?.asked_at.ms() else Int.max_value() }

// Her tasks are in order of need, so the first says how soon she should be listed.
fn most_pressing(client: Client) -> Int { Int(client.tasks.first()?.recent.need else :unknown) }

view ClientCard(client: Client, coming: List<Booking>) {
  live needing = client.tasks.filter(it => it.recent.need is :help | :reminders)
  live has_other_marks = client.tasks.any(it => it.recent.help_count + it.recent.reminder_count > 0)

  <li class="card stack">
    <div class="row">
      <Avatar name={client.name}/>
      <h2><a href="/employees/{client.employee_id}">{client.name}</a></h2>
      <a
        class="button end"
        href="/employees/{client.employee_id}/new-visit"
        aria-label="Plan a visit with {client.name}"
      >
        "Plan a visit"
      </a>
    </div>
    if coming.any(it => it.status is :other_time_wanted) {
      <div><span class="badge warning">"Asked for another time"</span></div>
    }
    if client.request is some(request) {
      <ClientRequest client={client} request={request}/>
      <hr/>
    }
    if client.tasks.all(it => it.recent.need is :unknown) {
      <p class="muted">"Nothing has been shared lately about their current tasks."</p>
    } else if @needing.is_empty() and @has_other_marks {
      <p class="muted">"The latest entries shared about their current tasks were fine alone."</p>
    } else if @needing.is_empty() {
      <p class="muted">
        "Everything that was shared lately about their current tasks was fine alone."
      </p>
    }
    <ul class="list needs">
      for coached in @needing {
        <li>
          <div>{coached.name}<small>{next_visit_for(coached.number, coming)}</small></div>
          <NeedBadge recent={coached.recent}/>
        </li>
      }
    </ul>
  </li>
}

fn next_visit_for(task_number: Int, coming: [Booking]) -> Text {
  booking = coming.first_where(it => it.plan.task_numbers.has(task_number))
    else return "No visit planned yet"
  if booking.status is :other_time_wanted { return "Asked for another time" }
  "Visit on {long_day(booking.plan.day)}"
}
