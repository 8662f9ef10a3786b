// The lists of visits: an employee's own, and a coach's agenda.
import icons { Icon }
import ../../src/requests
import ../../src/sharing
import ../../src/task_list
import ../../src/visits { ShownVisit }
import ./layout { Shell }
import ./request_cards { OwnRequest }
import ./series_cards { SeriesCards }
import ./visit_card { ClearAllButton, CoachVisit, EmployeeVisit, stage_of }

view MyVisitsScreen() at "/visits" in Shell {
  live coming = await Server.visits.mine()
  live request = await Server.requests.mine()
  live coach = await Server.sharing.my_coach()
  live tasks = await Server.task_list.all()
  live has_open_request = @request is some(asked) and asked.answer is none
  live canceled =
    @coming.filter(it => stage_of(it).allows(:she_clears_away)).map(it => it.booking.number)

  <title>"Visits"</title>
  <header>
    <hgroup>
      <h1>"Visits from your job coach"</h1>
      <p>"When each one is, and which tasks it is about."</p>
    </hgroup>
    <div class="row">
      <a class="button" href="/visits/shifts"><Icon name={icons.clock}/>"My shifts"</a>
      if @coach is not none and not @has_open_request {
        <a class="button primary" href="/visits/ask">"Ask for a visit"</a>
      }
    </div>
  </header>
  if @request is some(request) { <OwnRequest request={request} tasks={@tasks}/> }
  if @coming.is_empty() { <p class="empty">"No visits are planned."</p> }
  <SeriesCards visits={@coming}/>
  <ClearAllButton numbers={@canceled}/>
  <div class="tiles">
    for visit in @coming key visit.booking.number { <EmployeeVisit visit={visit}/> }
  </div>
}

view AgendaScreen() at "/agenda" in Shell {
  live agenda = await Server.visits.agenda()
  live coming = @agenda.filter(it => not stage_of(it).is_over)
  live earlier = @agenda.filter(it => stage_of(it) is :over)

  <title>"Visits"</title>
  <hgroup>
    <h1>"Your visits"</h1>
    <p>"To plan one, choose a person under Employees."</p>
  </hgroup>
  if @coming.is_empty() { <p class="empty">"No visits are planned."</p> }
  <div class="tiles"><CoachVisits visits={@coming}/></div>
  if not @earlier.is_empty() {
    <details>
      <summary>"Earlier visits ({@earlier.size})"</summary>
      <div class="tiles"><CoachVisits visits={@earlier.reversed()}/></div>
    </details>
  }
}

pub view CoachVisits(visits: List<ShownVisit>) {
  live last_starts = last_start_of_each_series(visits)

  for visit in visits key "{visit.booking.employee_id} {visit.booking.number}" {
    start = visit.booking.plan.day.at(visit.booking.plan.starts)
    last_start = @last_starts.get((visit.booking.employee_id, visit.booking.series))
    <CoachVisit visit={visit} has_later_weeks={last_start is some(last) and last > start}/>
  }
}

// By employee and series. `visits` are soonest first, unless they're all over.
fn last_start_of_each_series(visits: [ShownVisit]) -> Map<(Text, Int?), Moment> {
  var starts = Map<(Text, Int?), Moment>()
  for visit in visits {
    booking = visit.booking
    if booking.series is none or not stage_of(visit).is_open { continue }
    starts[(booking.employee_id, booking.series)] = booking.plan.day.at(booking.plan.starts)
  }

  starts
}
