// One task in a check-in: the three marks, and what she can add once she has chosen one.
import calls
import editing { Draft }
import icons { Icon }
import time { Date }
import widgets/dialog
import widgets/toasts
import ../../share/marks { Mark }
import ../../src/check_in { Line, OwnEntry }
import ../../src/sharing { CurrentCoach }
import ./dates { long_day }
import ./mark_parts { MarkIcon }
import ./sharing_parts { BriefSharing, SharingControl }

// A note that she's typing, with its entry as it was when she began. It stays open if the screen
// moves to another day.
pub data OpenNote { task_name: Text, entry: OwnEntry }

fn OpenNote.is_for(self, task_number: Int, day: Date) -> Bool {
  @entry.task_number == task_number and @entry.day == day
}

pub view CheckInLine(
  day: Date,
  is_today: Bool,
  line: Line,
  coach: CurrentCoach?,
  edit open_notes: List<OpenNote>,
  on.cleared,
) {
  // The last mark that she pressed, while it's on its way.
  live sending = Server.check_in.mark.pending.last_where(
    it => it.args.number == line.task_number and it.args.day == day
  )?.args.mark

  fn close_note(its_day: Date) {
    @open_notes.retain(it => not it.is_for(line.task_number, its_day))
  }

  <li class="card stack">
    <div class="title">
      <h2>{line.task_name}</h2>
      <span class="seen-by">
        if line.entry is some(entry) { <BriefSharing entry={entry}/> }
      </span>
    </div>
    <div key={day} class="marks" role="group" aria-label="How {line.task_name} went">
      for mark in Mark.all key mark {
        <button
          data-mark={mark.name}
          aria-label="{line.task_name}: {mark.title}"
          aria-pressed={line.entry?.mark == mark}
          aria-busy={if @sending == mark { true }}
          // A button that awaited its save would drop her presses meanwhile. These go in order.
          on.click={Server.check_in.mark(line.task_number, day, mark, is_for_today: is_today)}
        >
          <MarkIcon mark={mark}/>
          {mark.title}
        </button>
      }
    </div>
    for note in @open_notes.filter(it => it.entry.task_number == line.task_number)
        key note.entry.day {
      <NoteEditor began={note.entry} shown_day={day} on.close={close_note(note.entry.day)}/>
    }
    if line.entry is some(entry) {
      <EntryDetails
        key={day}
        task_name={line.task_name}
        entry={entry}
        last_mark={@sending else entry.mark}
        coach={coach}
        is_writing={@open_notes.any(it => it.is_for(line.task_number, day))}
        on.write={@open_notes.push(OpenNote { task_name: line.task_name, entry })}
        on.cleared={
          close_note(entry.day)
          await on.cleared()
        }
      />
    } else {
      <p class="details muted">"Not marked. Leave it if you didn't do it that day."</p>
    }
  </li>
}

view EntryDetails(
  task_name: Str,
  entry: OwnEntry,
  last_mark: Mark,
  coach: CurrentCoach?,
  is_writing: Bool,
  on.write,
  on.cleared,
) {
  // Any marks that are on their way will be saved before the entry is cleared.
  live decision = calls.deciding_on(OwnEntry { ..entry, mark: last_mark })

  action clear() {
    overlap if running

    question = "Clear this entry and its note?"
    if entry.note.is_blank() or await dialog.confirm(question, accept: "Clear", decline: "Keep") {
      await Server.check_in.clear(@decision.seen)
      await on.cleared()
    }
  }

  if not is_writing and not entry.note.is_blank() {
    <p class="note">{entry.note}</p>
  }
  <div class="details row">
    if not is_writing {
      label = if entry.note.is_blank() { "Add a note" } else { "Edit note" }
      <button class="ghost small" aria-label="{label}: {task_name}" on.click={on.write()}>
        <Icon name={icons.pencil}/>
        {label}
      </button>
    }
    <button class="ghost small" aria-label="Clear: {task_name}" on.click={clear()}>
      <Icon name={icons.eraser}/>
      "Clear"
    </button>
    <span class="end">
      <SharingControl entry={entry} coach={coach} subject={task_name} has_open_note={is_writing}/>
    </span>
  </div>
}

view NoteEditor(began: OwnEntry, shown_day: Date, on.close) {
  live saved = Server.check_in.entry(began.task_number, began.day)
  live entry = if @saved is some(some(current)) { current } else { began }
  live is_for_another_day = began.day != shown_day
  var draft = Draft.of(@entry.note)

  <form
    edits={edit @draft}
    key="{began.task_number} {began.day}"
    data-never-store=""
    on.submit={
      await Server.check_in.write_note(began.task_number, began.day, form)
      if @is_for_another_day {
        toasts.show("Your note for {long_day(began.day)} has been saved.")
      }
      on.close()
    }
  >
    <label>
      if @is_for_another_day { "Note for {long_day(began.day)}" } else { "Note" }
      <textarea value={edit @draft} autofocus></textarea>
    </label>
    // This keeps its room, so that making the entry private doesn't move the next task.
    <p class="small-print" style.visibility={if @entry.is_shared { "visible" } else { "hidden" }}>
      "This entry is shared, so your job coach will see the note too."
    </p>
    <footer>
      <button class="primary">"Save note"</button>
      <button type="button" on.click={on.close()}>"Cancel"</button>
    </footer>
  </form>
}
