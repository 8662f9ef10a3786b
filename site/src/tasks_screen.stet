// An employee's list of tasks, and the form that adds one.
import icons { Icon }
import router
import ../../share/support { Support }
import ../../src/task_list { OwnTask }
import ./layout { Field, Shell }
import ./run_meter { RunMeter }
import ./support_parts { SupportLevel, SupportOptions, WhatHelps }

view TasksScreen() at "/tasks" in Shell {
  live all_tasks = await Server.task_list.all()
  live current = @all_tasks.filter(it => it.is_active)
  live put_away = @all_tasks.filter(it => not it.is_active)

  <title>"My tasks"</title>
  <header>
    <hgroup>
      <h1>"My tasks"</h1>
      <p>"The regular tasks of your job, and the support that is agreed for each one."</p>
    </hgroup>
    <a class="button primary" href="/new-task"><Icon name={icons.plus}/>"Add a task"</a>
  </header>
  if @current.is_empty() {
    <p class="empty">"You have no tasks yet. Add something that you do on most shifts."</p>
  }
  <ul class="cards" id="current-tasks">
    for own in @current { <li class="card stack"><TaskSummary own={own}/></li> }
  </ul>
  if not @put_away.is_empty() {
    <section>
      <h2>"Put away"</h2>
      <ul class="list" id="put-away">
        for own in @put_away { <PutAwayRow own={own}/> }
      </ul>
    </section>
  }
}

view TaskSummary(own: OwnTask) {
  <div class="task-line">
    <div>
      <h2><a href="/tasks/{own.number}">{own.details.name}</a></h2>
      <WhatHelps helps={own.details.helps}/>
    </div>
    <SupportLevel support={own.support}/>
  </div>
  <div class="row">
    <RunMeter own={own}/>
    if own.offer is not none { <span class="badge primary">"An offer is waiting"</span> }
  </div>
}

view PutAwayRow(own: OwnTask) {
  <li>
    <div><a href="/tasks/{own.number}">{own.details.name}</a></div>
    <button
      aria-label="Bring back {own.details.name}"
      on.click={await Server.task_list.set_active(own.number, true)}
    >
      "Bring back"
    </button>
  </li>
}

view NewTaskScreen() at "/new-task" in Shell {
  <title>"Add a task"</title>
  <hgroup>
    <h1>"Add a task"</h1>
    <p>"Your job coach and your supervisor can see what you write here."</p>
  </hgroup>
  <form
    class="card reading-width"
    on.submit={
      _ = await Server.task_list.add(form)
      router.push("/tasks")
    }
  >
    <Field label="Task" name="name" required autocomplete="off" autofocus/>
    <SupportOptions legend="What support do you have for it now?" levels={Support.all}/>
    <label>"What helps (optional)" <textarea name="helps"></textarea></label>
    <footer>
      <button class="primary">"Add task"</button>
      <button type="button" on.click={router.push("/tasks")}>"Cancel"</button>
    </footer>
  </form>
}
