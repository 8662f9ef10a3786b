// An employee's list of tasks, and the form that adds one.
import icons { Icon }
import router
import extra/sortable { Sortable }
import ../../share/support { Support }
import ../../src/task_list { OwnTask }
import ./layout { Field, Shell }
import ./run_meter { RunMeter }
import ./support_parts { SupportLevel, SupportOptions, WhatHelps }

view TasksScreen() at "/tasks" in Shell {
  live all_tasks = await Server.task_list.all()
  live current = {
    var order = @all_tasks.filter(it => it.is_active)
    for call in Server.task_list.move.pending {
      move_to(edit order, call.args.number, call.args.before)
    }

    order
  }

  live put_away = @all_tasks.filter(it => not it.is_active)

  <title>"My tasks"</title>
  <header>
    <hgroup>
      <h1>"My tasks"</h1>
      <p>
        "The regular tasks of your job, and the support that is agreed for each one. Drag them into the order of your shift."
      </p>
    </hgroup>
    <a class="button primary" href="/new-task"><Icon name={icons.plus}/>"Add a task"</a>
  </header>
  if @current.is_empty() {
    <p class="empty">"You have no tasks yet. Add something that you do on most shifts."</p>
  }
  <Sortable
    class="current-tasks"
    items={@current}
    id={own => own.number}
    name={own => own.details.name}
    label="My tasks"
    by_handle_only
    on.move={Server.task_list.move(value.id, value.before)}
  >
    view row(own) { <div class="stack summary"><TaskSummary own={own}/></div> }
  </Sortable>
  if not @put_away.is_empty() {
    <section>
      <h2>"Put away"</h2>
      <ul class="list" id="put-away">
        for own in @put_away { <PutAwayRow own={own}/> }
      </ul>
    </section>
  }
}

// Shows a move while it's still being saved.
fn move_to(edit order: List<OwnTask>, number: Int, before: Int?) {
  moved = order.remove(order.find_where(it => it.number == number) else return)
  order.insert(order.find_where(it => it.number == before) else order.size, moved)
}

view TaskSummary(own: OwnTask) {
  <div class="task-line">
    <div>
      <h2><a href="/tasks/{own.number}">{own.details.name}</a></h2>
      <WhatHelps helps={own.details.helps}/>
    </div>
    <SupportLevel support={own.support}/>
  </div>
  <div class="row">
    <RunMeter own={own}/>
    if own.offer is not none { <span class="badge primary">"An offer is waiting"</span> }
  </div>
}

view PutAwayRow(own: OwnTask) {
  <li>
    <div><a href="/tasks/{own.number}">{own.details.name}</a></div>
    <button
      aria-label="Bring back {own.details.name}"
      on.click={await Server.task_list.set_active(own.number, true)}
    >
      "Bring back"
    </button>
  </li>
}

view NewTaskScreen() at "/new-task" in Shell {
  <title>"Add a task"</title>
  <hgroup>
    <h1>"Add a task"</h1>
    <p>"Your job coach and your supervisor can see what you write here."</p>
  </hgroup>
  <form
    class="card reading-width"
    on.submit={
      _ = await Server.task_list.add(form)
      router.push("/tasks")
    }
  >
    <Field label="Task" name="name" required autocomplete="off" autofocus/>
    <SupportOptions legend="What support do you have for it now?" levels={Support.all}/>
    <label>"What helps (optional)" <textarea name="helps"></textarea></label>
    <footer>
      <button class="primary">"Add task"</button>
      <button type="button" on.click={router.push("/tasks")}>"Cancel"</button>
    </footer>
  </form>
}
