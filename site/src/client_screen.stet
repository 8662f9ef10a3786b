// One employee, as her coach sees her.
import icons { Icon }
import locale
import time { Date }
import extra/data_table { DataTable }
import ../../share/marks { recent_days }
import ../../src/coaching { CoachedTask, SharedEntry }
import ../../src/shifts
import ../../src/visits
import ./layout { BackLink, Shell }
import ./mark_parts { entry_columns, MarkBadge }
import ./membership { LeaveButton }
import ./need_parts { DayStrip, NeedBadge, StripLegend }
import ./request_cards { ClientRequest }
import ./shift_parts { ShiftsCard }
import ./support_parts { Reviewed, SupportLevel, WhatHelps }
import ./visit_card { stage_of }
import ./visits_screens { CoachVisits }

view ClientScreen(id: Text) at "/employees/{id}" in Shell {
  live client = await Server.coaching.one_client(id)
  live entries = await Server.coaching.shared_entries(id)
  live schedule = await Server.shifts.of_client(id)
  live agenda = await Server.visits.agenda()
  live coming = @agenda.filter(it => it.booking.employee_id == id and not stage_of(it).is_over)

  <title>{@client.name}</title>
  <BackLink href="/employees" label="Everyone you support"/>
  <header>
    <hgroup>
      <h1>{@client.name}</h1>
      <p>"Tasks in order of need, from what was shared for the last {recent_days} days."</p>
    </hgroup>
    <a class="button primary" href="/employees/{id}/new-visit">
      <Icon name={icons.calendar_plus}/>
      "Plan a visit"
    </a>
  </header>
  if @client.request is some(request) {
    <div class="card"><ClientRequest client={@client} request={request}/></div>
  }
  <div class="with-aside">
    <div class="stack">
      if @client.tasks.is_empty() { <p class="empty">"No tasks are listed yet."</p> }
      <ul class="cards" id="coached-tasks">
        for coached in @client.tasks { <TaskCard coached={coached} today={@client.today}/> }
      </ul>
      <StripLegend/>
    </div>
    <aside class="stack">
      <ShiftsCard schedule={@schedule} today={@client.today}/>
      <h2>"Coming up"</h2>
      if @coming.is_empty() { <p class="empty">"No visits are planned."</p> }
      <CoachVisits visits={@coming}/>
    </aside>
  </div>
  <section>
    <h2>"Shared entries"</h2>
    <SharedEntries entries={@entries}/>
  </section>
  <section class="row"><LeaveButton employee_id={id} name={@client.name}/></section>
}

view TaskCard(coached: CoachedTask, today: Date) {
  <li class="card stack">
    <div class="task-line">
      <div><h2>{coached.name}</h2><WhatHelps helps={coached.helps}/></div>
      <div class="level-line">
        <SupportLevel support={coached.support}/>
        <Reviewed day={coached.reviewed_on}/>
      </div>
    </div>
    <div class="recent">
      <DayStrip recent={coached.recent} today={today}/>
      <NeedBadge recent={coached.recent}/>
    </div>
  </li>
}

view SharedEntries(entries: List<SharedEntry>) {
  live columns = entry_columns()
  live shown =
    data_table.table(entries, it => "{it.task_number} {it.day}", @columns, default_sort: "-day")

  <DataTable table={@shown} label="Shared entries" empty="Nothing has been shared with you yet.">
    view cell(entry, field) {
      match field {
        "day" => "{locale.date(entry.day)}"
        "mark" => <MarkBadge mark={entry.mark}/>
        else => "{@shown.cell_text(entry, field)}"
      }
    }
  </DataTable>
}
