// One task in a check-in: the three marks, and what she can add once she has chosen one.
import calls
import icons { Icon }
import time { Date }
import widgets/dialog
import ../../share/marks { Mark }
import ../../src/check_in { Line, OwnEntry }
import ../../src/sharing { CurrentCoach }
import ./mark_parts { MarkIcon }
import ./open_notes { NoteEditors, OpenNotes }
import ./sharing_parts { SeenBy, SharingToggle }

pub view CheckInLine(
  day: Date,
  is_today: Bool,
  line: Line,
  coach: CurrentCoach?,
  edit open_notes: OpenNotes,
  on.cleared,
) {
  // The last mark that she pressed, while it's on its way.
  live sending = Server.check_in.mark.pending.last_where(
    it => it.args.number == line.task_number and it.args.day == day
  )?.args.mark

  <li class="card stack">
    <div class="title">
      <h2>{line.task_name}</h2>
      <span class="beside-title">
        if line.entry is some(entry) { <SeenBy entry={entry} coach={coach} is_brief/> }
      </span>
    </div>
    <div key={day} class="marks" role="group" aria-label="How {line.task_name} went">
      for mark in Mark.all key mark {
        <button
          data-mark={mark.name}
          aria-label="{line.task_name}: {mark.title}"
          aria-pressed={line.entry?.mark == mark}
          aria-busy={if @sending == mark { true }}
          // A button that awaited its save would drop her presses meanwhile. These go in order.
          on.click={Server.check_in.mark(line.task_number, day, mark, is_for_today: is_today)}
        >
          <MarkIcon mark={mark}/>
          {mark.title}
        </button>
      }
    </div>
    <NoteEditors task_number={line.task_number} shown_day={day} open_notes={edit @open_notes}/>
    if line.entry is some(entry) {
      <EntryDetails
        key={day}
        task_name={line.task_name}
        entry={entry}
        last_mark={@sending else entry.mark}
        coach={coach}
        has_open_note={@open_notes.has(line.task_number, day)}
        on.write={@open_notes.open(line.task_name, entry)}
        on.cleared={
          @open_notes.close(line.task_number, entry.day)
          await on.cleared()
        }
      />
    } else {
      <p class="details muted">"Not marked. Leave it if you didn't do it that day."</p>
    }
  </li>
}

view EntryDetails(
  task_name: Str,
  entry: OwnEntry,
  last_mark: Mark,
  coach: CurrentCoach?,
  has_open_note: Bool,
  on.write,
  on.cleared,
) {
  // Any marks that are on their way will be saved before the entry is cleared.
  live decision = calls.deciding_on(OwnEntry { ..entry, mark: last_mark })

  action clear() {
    overlap if running

    question = "Clear this entry and its note?"
    if entry.note.is_blank() or await dialog.confirm(question, accept: "Clear", decline: "Keep") {
      await Server.check_in.clear(@decision.seen)
      await on.cleared()
    }
  }

  if not has_open_note and not entry.note.is_blank() {
    <p class="note">{entry.note}</p>
  }
  <div class="details row">
    if not has_open_note {
      label = if entry.note.is_blank() { "Add a note" } else { "Edit note" }
      <button class="ghost small" aria-label="{label}: {task_name}" on.click={on.write()}>
        <Icon name={icons.pencil}/>
        {label}
      </button>
    }
    <button class="ghost small" aria-label="Clear: {task_name}" on.click={clear()}>
      <Icon name={icons.eraser}/>
      "Clear"
    </button>
    <span class="end sharing">
      <SeenBy class="beside-button" entry={entry} coach={coach}/>
      <SharingToggle entry={entry} coach={coach} subject={task_name} has_open_note={has_open_note}/>
    </span>
  </div>
}
