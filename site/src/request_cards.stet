// Her request for a visit, as she and her coach see it.
import calls
import icons { Icon }
import locale
import ../../src/coaching { Client }
import ../../src/requests
import ../../src/task_list { OwnTask }
import ../../src/visit_plan { Request }

pub view OwnRequest(request: Request, tasks: List<OwnTask>) {
  live decision = calls.deciding_on(request)
  live names = tasks.filter(it => request.task_numbers.has(it.number)).map(it => it.details.name)

  <article class="card stack request">
    if request.answer is some(answer) {
      <h2>"Your job coach closed your request"</h2>
      if not answer.is_blank() { <p class="note">{answer}</p> }
      <div class="row">
        <button on.click={await Server.requests.remove(@decision.seen)}>"Dismiss"</button>
      </div>
    } else {
      <h2>"You asked for a visit"</h2>
      <RequestFacts request={request} task_names={@names}/>
      <div class="row">
        <button on.click={await Server.requests.remove(@decision.seen)}>
          "Withdraw my request"
        </button>
      </div>
    }
  </article>
}

pub view ClientRequest(client: Client, request: Request) {
  live decision = calls.deciding_on(request)
  var is_answering = false

  <div class="stack request">
    <WhatSheAsked client={client} request={request}/>
    if @is_answering {
      <form
        key={client.employee_id}
        data-never-store=""
        on.submit={await Server.requests.answer(client.employee_id, @decision.seen, form)}
      >
        <label>
          "A few words for {client.name} (optional)" <textarea name="words" autofocus></textarea>
        </label>
        <footer>
          <button class="primary">"Close the request"</button>
          <button type="button" on.click={@is_answering = false}>"Keep it open"</button>
        </footer>
      </form>
    } else {
      <div class="row">
        <a
          class="button small"
          href="/employees/{client.employee_id}/new-visit"
          aria-label="Plan from this request: {client.name}"
        >
          "Plan from this request"
        </a>
        <button
          class="small ghost"
          aria-label="Close without a visit: {client.name}"
          on.click={@is_answering = true}
        >
          "Close without a visit"
        </button>
      </div>
    }
  </div>
}

// A task that she has since put away is left out, as it is from her coach's other lists.
pub view WhatSheAsked(client: Client, request: Request) {
  live names = request.task_numbers.filter_map(number => {
    client.tasks.first_where(it => it.number == number)?.name
  })

  <div class="row">
    <span class="badge primary">"Asked for a visit"</span>
    <span class="small-print">{locale.date_time(request.asked_at)}</span>
  </div>
  if @names.is_empty() {
    <p class="muted">"They have since put away the tasks that they chose."</p>
  }
  <RequestFacts request={request} task_names={@names}/>
}

view RequestFacts(request: Request, task_names: List<Text>) {
  for name in task_names {
    <p class="asked-about"><Icon name={icons.list_checks}/>{name}</p>
  }
  if not request.words.is_blank() { <p class="note">{request.words}</p> }
}
