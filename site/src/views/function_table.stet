// Every function once, with its costs from all its places added up.
import browser
import extra/data_table { Query }
import ../rules/figures
import ../rules/ranking { Rank, Tally, together }
import ../state/captures
import ../state/profile
import ../state/selection
import ./parts { Change, FunctionName, Share }

// The table's padding and its scroll bar take this many pixels from the columns.
const gutters = 28

// A share fits in this many pixels when it has no count beside it.
const tight_width = 70

// The search and the sorting outlast the table, which comes and goes.
var query = Query {}

// A comparison has other columns, and an order of its own.
task start_afresh {
  restart on captures.baseline is none

  @query = Query {}
}

pub view FunctionTable() {
  <Ranks key={captures.baseline is none} is_comparing={captures.baseline is not none}/>
}

view Ranks(is_comparing: Bool) {
  var room: Int? = none

  // The counts are left out if Function, Self and Total wouldn't fit with them.
  live largest = max(profile.captured, profile.baseline_captured)
  live is_tight = @room is some(room)
    and room < data_table.total_width(columns_for(is_comparing, @largest, is_tight: false)[..3])
  live columns = columns_for(is_comparing, @largest, is_tight: @is_tight)
  live table = data_table.table(
    profile.ranks,
    rank => rank.name,
    @columns,
    query: @query,
    default_sort: if is_comparing { "change" } else { "-own" },
    is_paged: false,
    on.query: @query = value,
  )

  // The table does the searching, so these are just its rows, whether or not they're drawn.
  live is_searching = not @query.search_words().is_empty()
  live found: List<Rank> = if @is_searching { @table.matching_rows() } else { [] }

  fn watch(box: HTMLElement) {
    ResizeObserver(_ => @room = box.client_width - gutters).observe(box)
  }

  <div class="functions" class.tight={@is_tight} on.mount={watch(element)}>
    <data_table.Search table={@table} label="Find a function" class="search"/>
    if captures.baseline is some(baseline) {
      unread = captures.baseline_reading.bad_lines.size
      <p class="muted baseline-note">
        "Before is the total in {baseline.name}, after the same steps. That has "
        "{figures.samples(profile.baseline_captured)}, with {profile.baseline.excluded().with_commas()} excluded. "
        if unread > 0 { <b class="warning">{figures.unread(unread)}</b> " there. " }
        "Counts are only comparable if both captures cover as much time."
      </p>
    }
    <data_table.Table table={@table} label="Functions" cards={false} class="ranks">
      view body() {
        if not @found.is_empty() { <Together found={@found} columns={@columns}/> }
        <data_table.Rows table={@table}>
          view row(index, row) {
            <data_table.TableRow table={@table} index={index} row={row} cell={Cell}/>
          }
        </data_table.Rows>
      }
    </data_table.Table>
  </div>
}

view Together(found: [Rank], columns: [data_table.Column]) {
  live line = together(found, profile.appearances, profile.baseline_appearances)

  <tr class="together">
    <td>{found.size.with_noun("function", "functions")}</td>
    for column in columns[1..] key column.field {
      <td class="numeric"><Figure tally={@line} field={column.field}/></td>
    }
  </tr>
}

// The columns are wide enough for `largest`, so that no count is cut off.
fn columns_for(is_comparing: Bool, largest: Int, is_tight: Bool) -> List<data_table.Column> {
  count_width = max(largest.with_commas().size, 6) * 8
  amount_width = if is_tight { tight_width } else { count_width + 80 }
  usual = [
    data_table.column("name", "Function"),
    figure_column("own", "Self", amount_width),
    figure_column("total", "Total", amount_width),
  ]
  if not is_comparing {
    return usual + [figure_column("places", "Places", if is_tight { tight_width } else { 96 })]
  }

  usual + [
    figure_column("baseline_total", "Before", amount_width),
    figure_column("change", "Change", count_width + 56),
  ]
}

fn figure_column(field: Str, label: Str, width: data_table.Width) -> data_table.Column {
  data_table.column(field, label, width: width, searchable: false)
}

view Cell(rank: Rank, field: Text) {
  if field == "name" {
    <button
      class="plain pick"
      disabled={rank.total == 0}
      on.click={selection.select_function(rank.name)}
    >
      <FunctionName name={rank.name} class.lit={selection.lit == rank.name}/>
    </button>
  } else {
    <Figure tally={rank.tally()} field={field}/>
  }
}

view Figure(tally: Tally, field: Text) {
  match field {
    "own" => <Amount count={tally.own} whole={profile.captured}/>
    "total" => <Amount count={tally.total} whole={profile.captured}/>
    "baseline_total" => <Amount count={tally.baseline_total} whole={profile.baseline_captured}/>
    "change" => <Change count={tally.change}/>
    else => "{tally.places.with_commas()}"
  }
}

view Amount(count: Int, whole: Int) {
  <span class="amount">
    <span class="figure muted count">{count.with_commas()}</span>" "
    <Share part={count} whole={whole}/>
  </span>
}
