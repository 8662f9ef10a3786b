// A visit, with the buttons for whoever is looking at it.
import calls
import icons { Icon }
import locale
import time { Date, TimeOfDay }
import widgets/dialog
import ../../share/visit_stages { Stage }
import ../../src/series
import ../../src/suggestions
import ../../src/visit_plan { Status, Suggestion }
import ../../src/visits { CanceledVisit, ShownVisit }
import ./dates { long_day }
import ./suggestion_form { SuggestionForm }

table said_to_her(status: Status, is_outside_shifts: Bool) -> Str {
  :proposed or :changed | true  => "Needs another time"
  :proposed             | false => "Does this time work?"
  :changed              | false => "Changed. Does this work?"
  :confirmed            | _     => "You said this works"
  :other_time_wanted    | _     => "You asked for another time"
  :canceled             | _     => "Canceled"
}

table said_to_coach(status: Status) -> Str {
  :proposed or :changed => "Waiting for a reply"
  :confirmed            => "Confirmed"
  :other_time_wanted    => "Asked for another time"
  :canceled             => "Canceled"
}

table tone(status: Status) -> Literal {
  :changed or :other_time_wanted => "warning"
  :confirmed                     => "success"
  :proposed or :canceled         => ""
}

pub fn stage_of(visit: ShownVisit) -> Stage {
  is_canceled = visit.booking.status is :canceled
  visit_stages.stage_from(is_canceled, visit.is_past_planned_time, visit.is_over)
}

pub fn when(visit: ShownVisit) -> Text {
  day_and_time(visit.booking.plan.day, visit.booking.plan.starts)
}

fn day_and_time(day: Date, starts: TimeOfDay) -> Text { "{long_day(day)} at {locale.time(starts)}" }

pub view EmployeeVisit(visit: ShownVisit) {
  live status = visit.booking.status
  live stage = stage_of(visit)
  live decision = calls.deciding_on(visit.booking)
  var is_suggesting = false

  <article class="card stack visit" class.canceled={@status is :canceled}>
    <div>
      <span class="badge {tone(@status)}">{said_to_her(@status, visit.is_outside_shifts)}</span>
    </div>
    <VisitFacts visit={visit}/>
    if visit.booking.suggestion is some(suggestion) { <Suggested suggestion={suggestion}/> }
    if @stage.allows(:she_clears_away) {
      <ClearAwayButton number={visit.booking.number} subject={when(visit)}/>
    } else if @status is :other_time_wanted and @is_suggesting {
      <SuggestionForm booking={visit.booking} stage={@stage} on.close={@is_suggesting = false}/>
    } else {
      <div class="row">
        if @stage.allows(:she_replies)
            and @status is not :confirmed
            and not visit.is_outside_shifts {
          yes = if @status is :other_time_wanted { "Keep the planned time" } else { "That works" }
          <button
            aria-label="{yes}: {when(visit)}"
            on.click={await Server.visits.reply(@decision.seen, true)}
          >
            {yes}
          </button>
        }
        if @status is :other_time_wanted {
          label = if visit.booking.suggestion is none {
            "Suggest a time"
          } else {
            "Change my suggestion"
          }
          <button aria-label="{label}: {when(visit)}" on.click={@is_suggesting = true}>
            {label}
          </button>
        } else {
          <button
            aria-label="Ask for another time: {when(visit)}"
            on.click={
              await Server.visits.reply(@decision.seen, false)
              @is_suggesting = true
            }
          >
            "Ask for another time"
          </button>
        }
      </div>
    }
  </article>
}

pub view BriefCanceledVisit(visit: CanceledVisit) {
  <article class="card stack visit canceled">
    <div><span class="badge">{said_to_her(:canceled, false)}</span></div>
    <div class="facts">
      <VisitTime day={visit.day} starts={visit.starts} minutes={visit.minutes}/>
    </div>
    <ClearAwayButton number={visit.number} subject={day_and_time(visit.day, visit.starts)}/>
  </article>
}

view ClearAwayButton(number: Int, subject: Str) {
  <div class="row">
    <button aria-label="Clear away: {subject}" on.click={await Server.visits.clear_away([number])}>
      "Clear away"
    </button>
  </div>
}

pub view ClearAllButton(numbers: List<Int>) {
  if numbers.size > 1 {
    <div class="row">
      <button on.click={await Server.visits.clear_away(numbers)}>
        "Clear away all canceled visits"
      </button>
    </div>
  }
}

pub view CoachVisit(visit: ShownVisit, has_later_weeks: Bool) {
  live booking = visit.booking
  live stage = stage_of(visit)
  live decision = calls.deciding_on(@booking)

  fn cancel() {
    question: Text = "Cancel the visit on {when(visit)}?"
    if await dialog.confirm(question, accept: "Cancel the visit", decline: "Keep it") {
      await Server.visits.cancel(@decision.seen)
    }
  }

  fn cancel_with_later() {
    question: Text = "Cancel the visit on {when(visit)}, and the later weeks of its series?"
    if await dialog.confirm(question, accept: "Cancel these visits", decline: "Keep them") {
      await Server.series.cancel_from(@decision.seen)
    }
  }

  <article class="card stack visit" class.canceled={@booking.status is :canceled}>
    <div class="row">
      <a href="/employees/{@booking.employee_id}">{visit.employee_name}</a>
      <span class="badge end {tone(@booking.status)}">{said_to_coach(@booking.status)}</span>
    </div>
    <VisitFacts visit={visit}/>
    if @booking.suggestion is some(suggestion) { <Suggested suggestion={suggestion}/> }
    if @stage.allows(:coach_changes) {
      <div class="row">
        if @stage.allows(:coach_takes_suggestion) and @booking.suggestion?.slot is some(slot) {
          <button
            class="small"
            aria-label="Take this time: {day_and_time(slot.day, slot.starts)}"
            on.click={await Server.suggestions.accept(@decision.seen)}
          >
            "Take this time"
          </button>
        }
        <a
          class="button small"
          href="/employees/{@booking.employee_id}/visits/{@booking.number}"
          aria-label="Change: {when(visit)}"
        >
          "Change"
        </a>
        if @stage.allows(:coach_cancels) {
          <button class="small ghost" aria-label="Cancel: {when(visit)}" on.click={await cancel()}>
            "Cancel"
          </button>
          if has_later_weeks {
            <button
              class="small ghost"
              aria-label="Cancel with later weeks: {when(visit)}"
              on.click={await cancel_with_later()}
            >
              "Cancel with later weeks"
            </button>
          }
        }
      </div>
    }
  </article>
}

view Suggested(suggestion: Suggestion) {
  <div class="suggestion">
    if suggestion.slot is some(slot) {
      <p>
        <strong>"Suggested: {locale.date(slot.day, :full)} at {locale.time(slot.starts)}"</strong>
      </p>
    }
    if not suggestion.words.is_blank() { <p>{suggestion.words}</p> }
  </div>
}

view VisitFacts(visit: ShownVisit) {
  live plan = visit.booking.plan

  if visit.is_outside_shifts {
    <div><span class="badge warning outside">"Outside shift hours"</span></div>
  }
  if stage_of(visit) is :to_be_moved {
    <div><span class="badge warning">"The planned time has passed"</span></div>
  }
  <div class="facts">
    <VisitTime day={@plan.day} starts={@plan.starts} minutes={@plan.minutes}/>
    for name in visit.task_names { <p><Icon name={icons.list_checks}/>{name}</p> }
  </div>
  if not @plan.message.is_blank() { <p class="note">{@plan.message}</p> }
}

view VisitTime(day: Date, starts: TimeOfDay, minutes: Int) {
  <h3>{locale.date(day, :full)}</h3>
  <p>
    <Icon name={icons.clock}/>"{locale.time(starts)} to {locale.time(starts.plus(1m * minutes))}"
  </p>
}
