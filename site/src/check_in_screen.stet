// An employee's check-in for one day.
import icons { Icon }
import locale
import router
import time { Date }
import ../../src/check_in { CheckIn, WeekDay }
import ../../src/offers
import ../../src/requests
import ../../src/sharing { CurrentCoach }
import ../../src/visits { ComingUp }
import ./check_in_line { CheckInLine }
import ./dates { long_day }
import ./layout { Shell }
import ./offer_card { OfferCard }
import ./open_notes { OpenNotes }
import ./sharing_parts { ShareButton }
import ./visit_card { BriefCanceledVisit, ClearAllButton, EmployeeVisit }
import ./waiting_line { WaitingLine }

view CheckInScreen(day: Date? = none) at "/check-in" in Shell {
  live shown = await Server.check_in.on_day(day)
  live open_offers = await Server.offers.open()
  live coach = await Server.sharing.my_coach()
  live coming = await Server.visits.coming_up()
  live request = await Server.requests.mine()
  var open_notes = OpenNotes()

  <title>"Check in"</title>
  <hgroup>
    <h1>
      if @shown.day == @shown.today { "How did today go?" } else { "How did that day go?" }
    </h1>
    <p>{locale.date(@shown.day, :full)}</p>
  </hgroup>
  <div>
    <WaitingLine
      offer_count={@open_offers.size}
      visit_count={@coming.awaiting_reply}
      has_answer={@request?.answer is not none}
      canceled_count={@coming.canceled.size}
    />
  </div>
  if @shown.lines.is_empty() and @open_notes.is_empty() {
    <div class="empty">
      <p>
        "Start by listing the regular tasks of your job. They will appear here after each shift."
      </p>
      <a class="button primary" href="/new-task">"Add my first task"</a>
    </div>
    <div class="stack reading-width"><Visits coming={@coming}/></div>
  } else {
    <div class="with-aside">
      <DayToMark shown={@shown} coach={@coach} open_notes={edit @open_notes}/>
      // Offers go beside the list or below it, so that one can't move a button that she's about to
      // press.
      <aside class="stack" id="offers">
        for offer in @open_offers { <OfferCard offer={offer}/> }
        <Visits coming={@coming}/>
        <PrivacyNote coach={@coach}/>
      </aside>
    </div>
  }
}

view DayToMark(shown: CheckIn, coach: CurrentCoach?, edit open_notes: OpenNotes) {
  live entries = shown.lines.filter_map(line => line.entry)

  <div class="stack">
    <Week shown={shown}/>
    <p class="muted">"Each choice is saved when you press it. There are no wrong answers."</p>
    if shown.day > shown.today {
      <p>
        "This day hasn't come yet by your settings. You can change what you have already marked, and mark the rest on the day."
      </p>
    }
    <ul class="cards">
      for line in @open_notes.added_to(shown.lines) {
        <CheckInLine
          day={shown.day}
          is_today={shown.day == shown.today}
          line={line}
          coach={coach}
          open_notes={edit @open_notes}
          // A later day can't be shown once it has no entries.
          on.cleared={
            was_last = shown.lines.all(it => it.task_number == line.task_number)
            if was_last and shown.day > shown.today { router.replace("/check-in") }
          }
        />
      }
    </ul>
    <div class="row">
      <p role="status" class="muted">
        "{@entries.size} of {shown.lines.size.with_noun("task", "tasks")} marked and saved."
      </p>
      if coach is some(reader) {
        <ShareButton
          coach={reader}
          entries={@entries}
          has_open_note={@open_notes.has_any_on(shown.day)}
          class="end"
          // It keeps its room, since a page that shrank while she was at its foot would slide down.
          style.visibility={if @entries.all(it => it.is_shared) { "hidden" } else { "visible" }}
        >
          "Share this day with {reader.name}"
        </ShareButton>
      }
    </div>
  </div>
}

view Visits(coming: ComingUp) {
  if not (coming.next.is_empty() and coming.canceled.is_empty()) { <h2>"Coming up"</h2> }
  for visit in coming.next key visit.booking.number { <EmployeeVisit visit={visit}/> }
  if coming.next.any(it => it.booking.series is not none) {
    <a href="/visits">"See all your weekly visits"</a>
  }
  <ClearAllButton numbers={coming.canceled.map(it => it.number)}/>
  for visit in coming.canceled { <BriefCanceledVisit visit={visit}/> }
}

view PrivacyNote(coach: CurrentCoach?) {
  <div class="card stack">
    <h2>"Who sees your check-in"</h2>
    if coach is some(reader) {
      <p class="small-print">"{reader.name} sees an entry only if you share it."</p>
    } else {
      <p class="small-print">
        "Only you. To share entries, "
        <a href="/team">"invite your job coach"</a>
        "."
      </p>
    }
    <p class="small-print">"Your supervisor never sees any of it."</p>
  </div>
}

view Week(shown: CheckIn) {
  live has_next_week = shown.week.all(it => it.day < shown.today)

  <nav class="week" aria-label="Choose a day">
    if shown.day.plus_days(-shown.day.weekday()) is some(earlier) {
      <a href="/check-in?day={min(earlier, shown.today)}" aria-label="The week before">
        <Icon name={icons.chevron_left}/>
      </a>
    }
    for week_day in shown.week { <DayLink week_day={week_day} shown={shown}/> }
    if @has_next_week and shown.day.plus_days(7) is some(later) {
      next = if later < shown.today { later } else { shown.today }
      <a href="/check-in?day={next}" aria-label="The week after">
        <Icon name={icons.chevron_right}/>
      </a>
    }
  </nav>
}

view DayLink(week_day: WeekDay, shown: CheckIn) {
  live day = week_day.day

  if @day > shown.today and week_day.entry_count == 0 {
    <span class="day to-come"><DayLabel week_day={week_day} today={shown.today}/></span>
  } else {
    <a
      class="day"
      href="/check-in?day={@day}"
      aria-label="{long_day(@day)}, {week_day.entry_count} marked"
      aria-current={if @day == shown.day { "date" }}
    >
      <DayLabel week_day={week_day} today={shown.today}/>
    </a>
  }
}

view DayLabel(week_day: WeekDay, today: Date) {
  <small>
    if week_day.day == today { "Today" } else { {locale.date(week_day.day, :short_weekday)} }
  </small>
  <b>"{week_day.day.day}"</b>
  <span class="dot" class.filled={week_day.entry_count > 0}></span>
}
