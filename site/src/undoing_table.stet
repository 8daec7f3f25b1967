// The reviewers who keep undoing each other.
import extra/data_table
import widgets/relative_time { RelativeTime }
import ../../src/disputes { Rivalry }
import ./entry_parts { entry_link }
import ./layout { Named }

pub view UndoingTable(rivalries: List<Rivalry>) {
  live columns = [
    data_table.column("reviewer", "Reviewer"),
    data_table.column("colleague", "Has undone"),
    data_table.column("times", "Times", width: 90, numeric: true),
    data_table.column("taken_out", "By taking out", sortable: false, width: 380, has_data: false),
    data_table.column("latest", "Latest"),
  ]
  live table = data_table.table(rivalries, rivalry => rivalry.id, @columns, is_paged: false)

  <data_table.Table table={@table} label="Who undoes whom">
    view cell(rivalry, field) {
      match field {
        "reviewer" => <Named name={rivalry.reviewer}/>
        "colleague" => <Named name={rivalry.colleague}/>
        "times" => <span class="badge" class.danger={rivalry.times > 1}>"{rivalry.times}"</span>
        "taken_out" => <span class="wraps">
          for i, (scope, wording) in rivalry.taken_out key i {
            if i > 0 { ", " }
            <a class="wording" dir="auto" href={entry_link(scope, wording)}>{wording}</a>
          }
        </span>
        else => <RelativeTime at={rivalry.latest} is_past={true}/>
      }
    }
  </data_table.Table>
}
