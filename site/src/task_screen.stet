// One of an employee's tasks.
import editing { Draft }
import icons { Icon }
import locale
import ../../share/support { Support }
import ../../src/offers { PastDecision }
import ../../src/task_list { OwnTask }
import ./layout { BackLink, Field, Shell }
import ./offer_card { OfferCard }
import ./run_meter { RunMeter }
import ./support_parts { Reviewed, SupportLevel, SupportOptions, WhatHelps }

view TaskScreen(number: Int) at "/tasks/{number}" in Shell {
  live own = await Server.task_list.one(number)
  live decisions = await Server.offers.past_decisions(number)
  var is_editing = false

  <title>{@own.details.name}</title>
  <BackLink href="/tasks" label="All my tasks"/>
  if @is_editing {
    <DetailsEditor own={@own} on.close={@is_editing = false}/>
  } else {
    <header>
      <hgroup>
        <h1>{@own.details.name}</h1>
        <WhatHelps helps={@own.details.helps}/>
      </hgroup>
      <button on.click={@is_editing = true}><Icon name={icons.pencil}/>"Edit"</button>
    </header>
  }
  <div class="with-aside">
    <div class="stack">
      if @own.offer is some(offer) { <OfferCard offer={offer}/> }
      <AgreedSupport own={@own}/>
    </div>
    <aside class="stack">
      <Progress own={@own}/>
      <Decisions decisions={@decisions}/>
    </aside>
  </div>
  <PutAway own={@own}/>
}

view AgreedSupport(own: OwnTask) {
  live more = Support.all.filter(level => own.support.is_less_than(level))
  var is_choosing = false

  <section class="card stack">
    <h2>"Agreed support"</h2>
    <ol class="ladder">
      for level in Support.all key level {
        <li aria-current={if level == own.support { "step" }}>
          <div class="level-line">
            <SupportLevel support={level}/>
            if level == own.support { <Reviewed day={own.reviewed_on}/> }
          </div>
          if level == own.support { <span class="badge primary">"Agreed now"</span> }
          <p class="small-print">{level.meaning}</p>
        </li>
      }
    </ol>
    if @is_choosing {
      <MoreSupportForm number={own.number} levels={@more} on.close={@is_choosing = false}/>
    } else if not @more.is_empty() {
      <div><button on.click={@is_choosing = true}>"I want more support"</button></div>
    }
  </section>
}

view MoreSupportForm(number: Int, levels: List<Support>, on.close) {
  // allow(unchecked-edit): No level is chosen to begin with, and the server refuses a lower one.
  <form
    on.submit={
      await Server.offers.choose_more(number, form)
      on.close()
    }
  >
    <SupportOptions legend="Which support do you want?" levels={levels}/>
    <p class="small-print">
      "You don't need a reason. Your job coach and supervisor will see the new level, and your count of five starts again."
    </p>
    <footer>
      <button class="primary">"Change my support"</button>
      <button type="button" on.click={on.close()}>"Cancel"</button>
    </footer>
  </form>
}

view Progress(own: OwnTask) {
  if own.is_active and own.support != :independent {
    <section class="card stack">
      <h2>"Your run"</h2>
      <RunMeter own={own}/>
      <p class="small-print">
        "At five, you are offered less support. Days without this task don't count, and don't break the run. Only you can see this."
      </p>
    </section>
  }
}

view Decisions(decisions: List<PastDecision>) {
  <section class="card stack">
    <h2>"Your decisions"</h2>
    if decisions.is_empty() {
      <p class="small-print">"You haven't made any for this task yet."</p>
    }
    <ul class="list" id="decisions">
      for at, decision in decisions key at {
        <li><div>{in_words(decision)} <small>{locale.date(decision.day)}</small></div></li>
      }
    </ul>
  </section>
}

fn in_words(decision: PastDecision) -> Text {
  if decision.to == decision.from { return "Kept: {decision.to.title}" }
  direction = if decision.to.is_less_than(decision.from) { "less" } else { "more" }
  "Chose {direction}: {decision.to.title}"
}

view DetailsEditor(own: OwnTask, on.close) {
  var draft = Draft.of(own.details)

  <form
    class="card reading-width"
    edits={edit @draft}
    key={own.number}
    on.submit={
      await Server.task_list.describe(own.number, form)
      on.close()
    }
  >
    <Field label="Task" value={edit @draft.name} required autofocus/>
    <label>"What helps (optional)" <textarea value={edit @draft.helps}></textarea></label>
    <p class="muted">"Your job coach and your supervisor can see what you write here."</p>
    <footer>
      <button class="primary">"Save"</button>
      <button type="button" on.click={on.close()}>"Cancel"</button>
    </footer>
  </form>
}

view PutAway(own: OwnTask) {
  <section class="row">
    if own.is_active {
      <button on.click={await Server.task_list.set_active(own.number, false)}>"Put away"</button>
      <p class="muted">"For a task that you no longer do. You can bring it back at any time."</p>
    } else {
      <button on.click={await Server.task_list.set_active(own.number, true)}>"Bring back"</button>
      <p class="muted">"This task is put away, so it isn't in your check-in."</p>
    }
  </section>
}
