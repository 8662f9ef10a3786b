// One task in a check-in: the three marks, and what she can add once she has chosen one.
import calls
import editing { Draft }
import icons { Icon }
import time { Date }
import widgets/dialog
import ../../share/marks { Mark }
import ../../src/check_in { Line, OwnEntry }
import ../../src/sharing { CurrentCoach }
import ./mark_parts { MarkIcon }
import ./sharing_parts { SharingControl }

pub view CheckInLine(day: Date, is_today: Bool, line: Line, coach: CurrentCoach?) {
  <li class="card stack">
    <h2>{line.task_name}</h2>
    <div class="marks" role="group" aria-label="How {line.task_name} went">
      for mark in Mark.all key mark {
        <button
          data-mark={mark.name}
          aria-label="{line.task_name}: {mark.title}"
          aria-pressed={line.entry?.mark == mark}
          on.click={await Server.check_in.mark(line.task_number, day, mark, is_for_today: is_today)}
        >
          <MarkIcon mark={mark}/>
          {mark.title}
        </button>
      }
    </div>
    if line.entry is some(entry) {
      <EntryDetails task_name={line.task_name} entry={entry} coach={coach}/>
    } else {
      <p class="details muted">"Not marked. Leave it if you didn't do it that day."</p>
    }
  </li>
}

view EntryDetails(task_name: Str, entry: OwnEntry, coach: CurrentCoach?) {
  live decision = calls.deciding_on(entry)
  var is_writing = false

  action clear() {
    skip if running

    question = "Clear this entry and its note?"
    if entry.note.is_blank() or await dialog.confirm(question, accept: "Clear", decline: "Keep") {
      await Server.check_in.clear(@decision.seen)
    }
  }

  if @is_writing {
    <NoteEditor entry={entry} on.close={@is_writing = false}/>
  } else if not entry.note.is_blank() {
    <p class="note">{entry.note}</p>
  }
  <div class="details row">
    if not @is_writing {
      label = if entry.note.is_blank() { "Add a note" } else { "Edit note" }
      <button class="ghost small" aria-label="{label}: {task_name}" on.click={@is_writing = true}>
        <Icon name={icons.pencil}/>
        {label}
      </button>
    }
    <button class="ghost small" aria-label="Clear: {task_name}" on.click={clear()}>
      <Icon name={icons.eraser}/>
      "Clear"
    </button>
    <span class="end"><SharingControl entry={entry} coach={coach} subject={task_name}/></span>
  </div>
}

view NoteEditor(entry: OwnEntry, on.close) {
  var draft = Draft.of(entry.note)

  <form
    edits={edit @draft}
    key="{entry.task_number} {entry.day}"
    data-never-store=""
    on.submit={
      await Server.check_in.write_note(entry.task_number, entry.day, form)
      on.close()
    }
  >
    <label>"Note" <textarea value={edit @draft} autofocus></textarea></label>
    if entry.is_shared {
      <p class="small-print">"This entry is shared, so your job coach will see the note too."</p>
    }
    <footer>
      <button class="primary">"Save note"</button>
      <button type="button" on.click={on.close()}>"Cancel"</button>
    </footer>
  </form>
}
