// The screens where a coach plans a visit, and changes one.
import calls
import editing { Draft }
import router
import time { Date, TimeOfDay }
import widgets/toasts
import ../../share/schedules { Schedule }
import ../../src/coaching { Client }
import ../../src/series
import ../../src/shifts
import ../../src/visit_plan { Plan, Request }
import ../../src/visits { ShownVisit }
import ./dates { long_day }
import ./layout { Field, Shell }
import ./need_parts { NeedBadge }
import ./request_cards { WhatSheAsked }
import ./shift_parts { ShiftsCard, ShiftsOnDay }

// An hour tomorrow morning, for the tasks that she asked about, or else those where she has needed
// help or a reminder.
fn suggested_plan(client: Client, request: Request?) -> Plan {
  Plan {
    day: client.calendar_day.plus_days(1) else client.calendar_day,
    starts: TimeOfDay { hour: 10, minute: 0, second: 0, ms: 0 },
    minutes: 60,
    task_numbers: client.tasks
      .filter(it => match request {
        some(asked) => asked.task_numbers.has(it.number)
        none => it.recent.need is :help | :reminders
      })
      .map(it => it.number),
    message: "",
  }
}

view NewVisitScreen(id: Text) at "/employees/{id}/new-visit" in Shell {
  live client = await Server.coaching.one_client(id)
  live schedule = await Server.shifts.of_client(id)

  // This is her request as the form opened, so that saving can't close a later one.
  var began_with = @client.request
  var closes_request = true
  live request: Request? = if @client.request == @began_with { @began_with } else { none }
  live decision = calls.deciding_on(if @closes_request { @request } else { none })
  var draft =
    Draft<Plan>.blank().preset((edit new) => new.set(suggested_plan(@client, @began_with)))
  var repeats = false

  <title>"Plan a visit"</title>
  <hgroup>
    <h1>"Plan a visit with {@client.name}"</h1>
    <p>"They will see all of this, and can ask for another time. Their supervisor won't see it."</p>
  </hgroup>
  <div class="with-aside">
    <form
      class="card"
      edits={edit @draft}
      key={id}
      on.submit={
        if @repeats {
          tell_of_skipped(await Server.series.add(id, form, planned_from: @decision.seen))
        } else {
          await Server.visits.add(id, form, planned_from: @decision.seen)
        }
        router.push("/employees/{id}")
      }
    >
      if @request is some(request) {
        <div class="stack request">
          <WhatSheAsked client={@client} request={request}/>
          <label>
            <input type="checkbox" checked={edit @closes_request}/>"Close this request when I save"
          </label>
        </div>
      } else if @began_with is not none {
        <p class="note">"The request that this plan began with is no longer open."</p>
      }
      <PlanFields plan={edit @draft} client={@client} schedule={@schedule}/>
      <label><input type="checkbox" checked={edit @repeats}/>"Repeat every week"</label>
      if @repeats {
        <Field
          label="Number of weeks, counting the first"
          name="weeks"
          type="number"
          value="4"
          required
        />
      }
      <footer>
        <button class="primary">
          if @repeats { "Plan these visits" } else { "Plan this visit" }
        </button>
        <button type="button" on.click={router.push("/employees/{id}")}>"Go back"</button>
      </footer>
    </form>
    <aside><ShiftsCard schedule={@schedule} today={@client.today}/></aside>
  </div>
}

// This stays until it's closed, since nothing else lists those dates.
fn tell_of_skipped(days: [Date]) {
  if days.is_empty() { return }
  listed = days.map(day => long_day(day)).join("; ")
  toasts.show(
    "Skipped, as outside shift hours: {listed}. The other weeks are planned.",
    duration: 0s,
  )
}

view ChangeVisitScreen(id: Text, number: Int) at "/employees/{id}/visits/{number}" in Shell {
  live client = await Server.coaching.one_client(id)
  live schedule = await Server.shifts.of_client(id)
  live plan = await Server.visits.plan_of(id, number)
  live agenda = await Server.visits.agenda()
  live put_away = put_away_since(@agenda, @client, number)
  var draft = Draft.of(@plan)

  <title>"Change a visit"</title>
  <hgroup>
    <h1>"Change the visit with {@client.name}"</h1>
    <p>"They will see that it has changed, and be asked whether it still works."</p>
  </hgroup>
  <div class="with-aside">
    <form
      class="card"
      edits={edit @draft}
      key={number}
      on.submit={
        await Server.visits.change(id, number, form)
        router.push("/employees/{id}")
      }
    >
      <PlanFields plan={edit @draft} client={@client} schedule={@schedule} put_away={@put_away}/>
      <footer>
        <button class="primary">"Save changes"</button>
        <button type="button" on.click={router.push("/employees/{id}")}>"Go back"</button>
      </footer>
    </form>
    <aside><ShiftsCard schedule={@schedule} today={@client.today}/></aside>
  </div>
}

// A task that's in a saved visit, and that she has since put away. It may stay in that visit.
data PutAwayTask { key number: Int, name: Text }

fn put_away_since(agenda: [ShownVisit], client: Client, number: Int) -> List<PutAwayTask> {
  visit = agenda.first_where(it => {
    it.booking.employee_id == client.employee_id and it.booking.number == number
  }) else return []

  numbers = visit.booking.plan.task_numbers
  List
    .filled_by(numbers.size, at => PutAwayTask { number: numbers[at], name: visit.task_names[at] })
    .filter(planned => not client.tasks.any(it => it.number == planned.number))
}

view PlanFields(
  edit plan: Draft<Plan>,
  client: Client,
  schedule: Schedule,
  put_away: List<PutAwayTask> = [],
) {
  live with_boxes = client.tasks.map(it => it.number) + put_away.map(it => it.number)

  // If she puts a task away meanwhile, its box goes, and the coach would have no way to untick it.
  task drop_tasks_without_boxes {
    restart on @with_boxes

    chosen = @plan.task_numbers.value() else return
    still_listed = chosen.filter(number => @with_boxes.has(number))
    if still_listed != chosen { @plan.task_numbers.set(still_listed) }
  }

  <div class="when">
    <Field label="Day" type="date" value={edit @plan.day} required/>
    <Field label="Starts at" type="time" value={edit @plan.starts} required/>
    <Field label="Minutes" type="number" value={edit @plan.minutes} required/>
  </div>
  <ShiftsOnDay schedule={schedule} day={@plan.day.value()}/>
  <fieldset class="options">
    <legend>"Tasks to work on"</legend>
    for coached in client.tasks {
      <label>
        <input type="checkbox" value={coached.number} checked={edit @plan.task_numbers}/>
        <span class="choice">{coached.name}<NeedBadge recent={coached.recent}/></span>
      </label>
    }
    for planned in put_away {
      <label>
        <input type="checkbox" value={planned.number} checked={edit @plan.task_numbers}/>
        <span class="choice">{planned.name}<span class="mark-badge">"Put away"</span></span>
      </label>
    }
  </fieldset>
  <label>"What to expect (optional)" <textarea value={edit @plan.message}></textarea></label>
}
