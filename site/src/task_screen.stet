// One of an employee's tasks.
import editing { Draft }
import icons { Icon }
import ../../src/task_list { OwnTask }
import ./layout { BackLink, Field, Shell }
import ./support_parts { SupportLevel, WhatHelps }

view TaskScreen(number: Int) at "/tasks/{number}" in Shell {
  live own = await Server.task_list.one(number)
  var is_editing = false

  <title>{@own.details.name}</title>
  <BackLink href="/tasks" label="All my tasks"/>
  if @is_editing {
    <DetailsEditor own={@own} on.close={@is_editing = false}/>
  } else {
    <header>
      <hgroup>
        <h1>{@own.details.name}</h1>
        <WhatHelps helps={@own.details.helps}/>
      </hgroup>
      <button on.click={@is_editing = true}><Icon name={icons.pencil}/>"Edit"</button>
    </header>
  }
  <section class="card stack">
    <h2>"Agreed support"</h2>
    <SupportLevel support={@own.support}/>
    <p class="muted">{@own.support.meaning}</p>
  </section>
  <PutAway own={@own}/>
}

view DetailsEditor(own: OwnTask, on.close) {
  var draft = Draft.of(own.details)

  <form
    class="card reading-width"
    edits={edit @draft}
    key={own.number}
    on.submit={
      await Server.task_list.describe(own.number, form)
      on.close()
    }
  >
    <Field label="Task" value={edit @draft.name} required autofocus/>
    <label>"What helps (optional)" <textarea value={edit @draft.helps}></textarea></label>
    <p class="muted">"Your job coach and your supervisor can see what you write here."</p>
    <footer>
      <button class="primary">"Save"</button>
      <button type="button" on.click={on.close()}>"Cancel"</button>
    </footer>
  </form>
}

view PutAway(own: OwnTask) {
  <section class="row">
    if own.is_active {
      <button on.click={await Server.task_list.set_active(own.number, false)}>"Put away"</button>
      <p class="muted">"For a task that you no longer do. You can bring it back at any time."</p>
    } else {
      <button on.click={await Server.task_list.set_active(own.number, true)}>"Bring back"</button>
      <p class="muted">"This task is put away, so it isn't in your check-in."</p>
    }
  </section>
}
