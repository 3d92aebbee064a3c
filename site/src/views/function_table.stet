// Every function once, with its costs from all its places added up.
import extra/data_table
import ../rules/figures
import ../rules/ranking { Rank }
import ../state/captures
import ../state/place
import ../state/profile
import ../state/selection
import ./parts { Change, FunctionName, Share }

pub view FunctionTable() {
  <Ranks key={captures.baseline is none} is_comparing={captures.baseline is not none}/>
}

view Ranks(is_comparing: Bool) {
  live columns = columns_for(is_comparing, max(profile.captured, profile.baseline_captured))
  live table = data_table.table(
    profile.ranks,
    rank => rank.name,
    @columns,
    query: place.query,
    default_sort: if is_comparing { "change" } else { "-own" },
    is_paged: false,
    on.query: place.set_query(value),
  )

  <div class="functions">
    <data_table.Search table={@table} label="Find a function" class="search"/>
    if captures.baseline is some(baseline) {
      unread = captures.baseline_reading.bad_lines.size
      <p class="muted baseline-note">
        "Before is the total in {baseline.name}, after the same steps. That has "
        "{figures.samples(profile.baseline_captured)}, with {profile.baseline.excluded().with_commas()} excluded. "
        if unread > 0 { <b class="warning">{figures.unread(unread)}</b> " there. " }
        "Counts are only comparable if both captures cover as much time."
      </p>
    }
    <data_table.Table table={@table} label="Functions" cards={false} class="ranks" cell={Cell}/>
  </div>
}

// The columns are wide enough for `largest`, so that no count is cut off.
fn columns_for(is_comparing: Bool, largest: Int) -> List<data_table.Column> {
  count_width = max(largest.with_commas().size, 6) * 8
  usual = [
    data_table.column("name", "Function"),
    figure_column("own", "Self", count_width + 80),
    figure_column("total", "Total", count_width + 80),
  ]
  if not is_comparing { return usual + [figure_column("places", "Places", 96)] }

  usual + [
    figure_column("before", "Before", count_width + 80),
    figure_column("change", "Change", count_width + 56),
  ]
}

fn figure_column(field: Str, label: Str, width: data_table.Width) -> data_table.Column {
  data_table.column(field, label, width: width, searchable: false)
}

view Cell(rank: Rank, field: Text) {
  match field {
    "name" => {
      <button
        class="plain pick"
        disabled={rank.total == 0}
        on.click={selection.pick_function(rank.name)}
      >
        <FunctionName name={rank.name} class.lit={selection.lit == rank.name}/>
      </button>
    }
    "own" => <Amount count={rank.own} whole={profile.captured}/>
    "total" => <Amount count={rank.total} whole={profile.captured}/>
    "before" => <Amount count={rank.before} whole={profile.baseline_captured}/>
    "change" => <Change count={rank.change}/>
    else => "{rank.places.with_commas()}"
  }
}

view Amount(count: Int, whole: Int) {
  <span class="amount">
    <span class="figure muted">{count.with_commas()}</span>" "<Share part={count} whole={whole}/>
  </span>
}
