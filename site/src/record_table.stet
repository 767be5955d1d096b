// A year's requests, to search, filter and sort.
import calls
import icons { Icon }
import time
import extra/data_table { FilterOption }
import ../../share/periods { Period }
import ../../share/wording
import ../../src/inbox
import ../../src/summaries { Stage }
import ./request_parts { StageBadge, stage_label }

pub view RecordTable() {
  var year: time.Year? = none
  live latest = Server.inbox.record(@year)
  live record = calls.keep_previous(@latest)
  live stages =
    Stage.all.map(stage => FilterOption { value: stage.name, label: stage_label(stage) })
  live columns = [
    data_table.column("name", "Person", filter: true, also_shows: ["email"]),
    data_table.column("first", "Dates"),
    data_table.column("cost", "Days in the year"),
    data_table.column("stage", "Status", options: @stages),
    data_table.column("note", "Latest note", sortable: false, cell_class: "wrap"),
  ]
  live table =
    data_table.table(@record.value?.entries, entry => entry.id, @columns, default_sort: "-first")

  <data_table.DataTable
    table={@table}
    label="Requests in the year"
    empty="Nobody has asked for leave in this year."
  >
    view buttons() {
      if @record.value is some(shown) {
        <button
          class="ghost icon"
          aria-label="Previous year"
          on.click={@year = time.Year.of(shown.year - 1)}
        >
          <Icon name={icons.chevron_left}/>
        </button>
        <strong>"{shown.year}"</strong>
        <button
          class="ghost icon"
          aria-label="Next year"
          on.click={@year = time.Year.of(shown.year + 1)}
        >
          <Icon name={icons.chevron_right}/>
        </button>
      }
    }
    view cell(entry, field) {
      match field {
        "name" => <a class="row-link" href="/requests/{entry.id}">
          {entry.name}
          <span class="email">{entry.email}</span>
        </a>
        "first" => "{wording.period(Period.between(entry.first, entry.last))}"
        "stage" => <StageBadge stage={entry.stage}/>
        else => "{@table.cell_text(entry, field)}"
      }
    }
  </data_table.DataTable>
}
