// Her shifts in words, for her and for her coach.
import locale
import time { Date }
import ../../share/schedules { Schedule, Shift }
import ./dates { long_day }

pub const weekdays: [Str] = [
  "Monday", "Tuesday", "Wednesday", "Thursday", "Friday", "Saturday", "Sunday",
]

pub fn hours(shifts: [Shift]) -> Text {
  if shifts.is_empty() { return "Day off" }
  shifts
    .sorted_by(it => it.starts.ms_since_midnight())
    .map(it => {
      next_day = if it.is_overnight() { " the next day" } else { "" }
      "{locale.time(it.starts)} to {locale.time(it.ends)}{next_day}"
    })
    .join(", and ")
}

pub data SetDate { key day: Date, shifts: List<Shift> }

pub fn dates_from(schedule: Schedule, today: Date) -> List<SetDate> {
  schedule.dates
    .map((day, shifts) => SetDate { day, shifts })
    .filter(it => it.day >= today)
    .sorted_by(it => it.day)
}

pub view DateAndHours(set: SetDate) {
  <div>{locale.date(set.day, :full)}<small>{hours(set.shifts)}</small></div>
}

// All of her shifts, as her coach sees them.
pub view ShiftsCard(schedule: Schedule, today: Date) {
  live dates = dates_from(schedule, today)

  <div class="card stack" id="shifts">
    <h2>"Their shifts"</h2>
    if not schedule.has_usual_week() { <p class="muted">"They haven't listed a usual week."</p> }
    <ul class="list">
      for at, shifts in schedule.usual key at {
        if shifts.is_empty() { continue }
        <li><div>"{weekdays[at]}s"<small>{hours(shifts)}</small></div></li>
      }
    </ul>
    if not @dates.is_empty() {
      <details open={@dates.size <= 5}>
        <summary>"Dates that are different ({@dates.size})"</summary>
        <ul class="list">
          for set in @dates { <li><DateAndHours set={set}/></li> }
        </ul>
      </details>
    }
  </div>
}

// The shifts that a visit on that day could be in.
pub view ShiftsOnDay(schedule: Schedule, day: Date?) {
  <p class="small-print" role="status">
    if day is some(chosen) { {shifts_on(schedule, chosen)} }
  </p>
}

fn shifts_on(schedule: Schedule, day: Date) -> Text {
  shifts = schedule.starting_on(day)
    else return "No shifts are listed for {long_day(day)}, so any time can be chosen."
  that_day: Text = "Shifts on {long_day(day)}: {hours(shifts)}."
  eve = day.plus_days(-1) else return that_day
  overnight = (schedule.starting_on(eve) else []).filter(it => it.is_overnight())
  if overnight.is_empty() {
    that_day
  } else {
    "{that_day} From the day before: {hours(overnight)}."
  }
}
