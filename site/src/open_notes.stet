// The notes that she has open on her check-in, and the form for each. One stays open if the screen
// moves to another day, so a task can have several.
import editing { Draft }
import time { Date }
import widgets/toasts
import ../../src/check_in { Line, OwnEntry }
import ./dates { long_day }

// `entry` is as it was when she began.
data OpenNote { task_name: Text, entry: OwnEntry }

fn OpenNote.is_for(self, task_number: Int, day: Date) -> Bool {
  @entry.task_number == task_number and @entry.day == day
}

pub type OpenNotes { notes: List<OpenNote> }

pub fn OpenNotes.new() -> OpenNotes { OpenNotes { notes: [] } }

pub fn OpenNotes.open(edit self, task_name: Str, entry: OwnEntry) {
  @notes.push(OpenNote { task_name, entry })
}

pub fn OpenNotes.close(edit self, task_number: Int, day: Date) {
  @notes.retain(it => not it.is_for(task_number, day))
}

pub fn OpenNotes.is_empty(self) -> Bool { @notes.is_empty() }

pub fn OpenNotes.has(self, task_number: Int, day: Date) -> Bool {
  @notes.any(it => it.is_for(task_number, day))
}

pub fn OpenNotes.has_any_on(self, day: Date) -> Bool { @notes.any(it => it.entry.day == day) }

fn OpenNotes.entries_of(self, task_number: Int) -> List<OwnEntry> {
  @notes.filter(it => it.entry.task_number == task_number).map(it => it.entry)
}

// A task that's put away has no line on a new day, but needs one for as long as its note is open.
pub fn OpenNotes.added_to(self, take lines: List<Line>) -> List<Line> {
  for OpenNote { task_name, entry } in @notes {
    if lines.any(it => it.task_number == entry.task_number) { continue }
    lines.push(Line { task_number: entry.task_number, task_name, entry: none })
  }

  lines
}

pub view NoteEditors(task_number: Int, shown_day: Date, edit open_notes: OpenNotes) {
  for began in @open_notes.entries_of(task_number) key began.day {
    <NoteEditor
      began={began}
      shown_day={shown_day}
      on.close={@open_notes.close(task_number, began.day)}
    />
  }
}

view NoteEditor(began: OwnEntry, shown_day: Date, on.close) {
  live saved = Server.check_in.entry(began.task_number, began.day)
  live entry = if @saved is some(some(current)) { current } else { began }
  live is_for_another_day = began.day != shown_day
  var draft = Draft.of(@entry.note)

  <form
    edits={edit @draft}
    key="{began.task_number} {began.day}"
    data-never-store=""
    on.submit={
      await Server.check_in.write_note(began.task_number, began.day, form)
      if @is_for_another_day {
        toasts.show("Your note for {long_day(began.day)} has been saved.")
      }
      on.close()
    }
  >
    <label>
      if @is_for_another_day { "Note for {long_day(began.day)}" } else { "Note" }
      <textarea value={edit @draft} autofocus></textarea>
    </label>
    // This keeps its room, so that making the entry private doesn't move the next task.
    <p class="small-print" style.visibility={if @entry.is_shared { "visible" } else { "hidden" }}>
      "This entry is shared, so your job coach will see the note too."
    </p>
    <footer>
      <button class="primary">"Save note"</button>
      <button type="button" on.click={on.close()}>"Cancel"</button>
    </footer>
  </form>
}
