// Where she asks for a visit. Nothing is ticked for her, since that could show a private entry.
import calls
import router
import ../../src/requests
import ../../src/sharing { CurrentCoach }
import ../../src/task_list { OwnTask }
import ./layout { BackLink, Shell }

view RequestScreen() at "/visits/ask" in Shell {
  live coach = await Server.sharing.my_coach()
  live tasks = await Server.task_list.all()
  live current = @tasks.filter(it => it.is_active)

  <title>"Ask for a visit"</title>
  <BackLink href="/visits" label="Visits"/>
  <h1>"Ask for a visit"</h1>
  if @current.is_empty() {
    <p class="empty">"A visit is about your tasks, so add one under My tasks first."</p>
  } else if @coach is some(coach) {
    <RequestForm coach={coach} tasks={@current}/>
  } else {
    <p class="empty">"You have no job coach to ask. You can invite one under My team."</p>
  }
}

view RequestForm(coach: CurrentCoach, tasks: List<OwnTask>) {
  live decision = calls.deciding_on(coach)

  <form
    class="card reading-width"
    data-never-store=""
    on.submit={
      await Server.requests.ask(@decision.seen, form)
      router.push("/visits")
    }
  >
    <p class="small-print">
      "{coach.name} will see what you tick and write. Your supervisor won't. This shares none of your entries."
    </p>
    <fieldset class="options">
      <legend>"Which tasks is it about?"</legend>
      for own in tasks {
        <label>
          <input type="checkbox" name="task_numbers" value={own.number}/>{own.details.name}
        </label>
      }
    </fieldset>
    <label>"A few words (optional)" <textarea name="words"></textarea></label>
    <footer>
      <button class="primary">"Send my request"</button>
      <button type="button" on.click={router.push("/visits")}>"Go back"</button>
    </footer>
  </form>
}
