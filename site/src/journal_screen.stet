// An employee's entries, to look back on, and to share or make private later.
import locale
import extra/data_table { DataTable, FilterOption }
import ../../src/check_in { OwnEntry }
import ../../src/journal { JournalRow }
import ../../src/sharing
import ./layout { Shell }
import ./mark_parts { entry_columns, MarkBadge }
import ./sharing_parts { SeenBy, SharingToggle }

view JournalScreen() at "/history" in Shell {
  live rows = await Server.journal.rows()
  live coach = await Server.sharing.my_coach()
  live columns = entry_columns() + [sharing_column()]
  live shown =
    data_table.table(@rows, it => "{it.task_number} {it.day}", @columns, default_sort: "-day")

  <title>"History"</title>
  <hgroup>
    <h1>"History"</h1>
    <p>
      "You have {@rows.size.with_noun("entry", "entries")}, and have shared {@rows.count(it => it.is_shared)}. Choose a day to change it."
    </p>
  </hgroup>
  <DataTable table={@shown} label="Your entries" empty="Your entries will be listed here.">
    view cell(row, field) {
      match field {
        "day" => <a href="/check-in?day={row.day}">{locale.date(row.day)}</a>
        "mark" => <MarkBadge mark={row.mark}/>
        "is_shared" => {
          subject: Text = "{row.task_name} on {locale.date(row.day)}"
          entry = entry_in(row)
          <span class="sharing">
            <SeenBy entry={entry} coach={@coach}/>
            <SharingToggle entry={entry} coach={@coach} subject={subject}/>
          </span>
        }
        else => "{@shown.cell_text(row, field)}"
      }
    }
  </DataTable>
}

fn sharing_column() -> data_table.Column {
  options = [
    FilterOption { value: "true", label: "Shared" },
    FilterOption { value: "false", label: "Only you" },
  ]

  data_table.column("is_shared", "Who can see it", filter: true, options: options)
}

fn entry_in(row: JournalRow) -> OwnEntry {
  JournalRow { day, task_number, mark, note, is_shared, .. } = row
  OwnEntry { task_number, day, mark, note, is_shared }
}
