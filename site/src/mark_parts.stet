// How a mark is drawn. Each has its own shape as well as its own color, and none of them is red.
import icons { Icon }
import extra/data_table { Column, FilterOption }
import ../../share/marks { Mark }

pub view MarkIcon(mark: Mark) {
  match mark {
    :fine_alone => <Icon name={icons.check}/>
    :with_reminder => <Icon name={icons.bell}/>
    :needed_help => <Icon name={icons.hand}/>
  }
}

pub view MarkBadge(mark: Mark) {
  <span class="mark-badge" data-mark={mark.name}><MarkIcon mark={mark}/>{mark.title}</span>
}

// The columns of a table of entries.
pub fn entry_columns() -> List<Column> {
  marks = Mark.all.map(mark => FilterOption { value: mark.name, label: mark.title })
  [
    data_table.column("day", "Day"),
    data_table.column("task_name", "Task", filter: true),
    data_table.column("mark", "How it went", filter: true, options: marks),
    data_table.column("note", "Note", sortable: false, cell_class: "note-cell"),
  ]
}
