// How a coach is shown a task's recent shared entries.
import time { Date }
import ../../share/marks { Mark }
import ../../src/needs { Recent }
import ./dates { long_day }
import ./mark_parts { MarkIcon }

pub view NeedBadge(recent: Recent) {
  match recent.need {
    :help => {
      <span class="mark-badge" data-mark="needed_help">
        "Needed help on {days(recent.help_count)}"
      </span>
    }
    :reminders => {
      <span class="mark-badge" data-mark="with_reminder">
        "A reminder on {days(recent.reminder_count)}"
      </span>
    }
    :steady => <span class="mark-badge" data-mark="fine_alone">"Fine alone"</span>
    :unknown => <span class="mark-badge">"Nothing shared lately"</span>
  }
}

fn days(count: Int) -> Text { count.with_noun("day", "days") }

// A square for each day, oldest first. A private entry looks the same as no entry.
pub view DayStrip(recent: Recent, today: Date) {
  <ol class="strip">
    for at, mark in recent.days key at {
      day = today.plus_days(at + 1 - recent.days.size) else continue
      label: Text = "{long_day(day)}: {mark?.title else "Nothing shared"}"
      <li>
        <span role="img" aria-label={label} data-tip={label} data-mark={mark?.name}>
          if mark is some(shared) { <MarkIcon mark={shared}/> }
        </span>
        <small aria-hidden="true">"{day.day}"</small>
      </li>
    }
  </ol>
}

pub view StripLegend() {
  <p class="row small-print legend">
    for mark in Mark.all key mark {
      <span><span data-mark={mark.name}><MarkIcon mark={mark}/></span>{mark.title}</span>
    }
    <span><span></span>"Nothing shared"</span>
  </p>
}
