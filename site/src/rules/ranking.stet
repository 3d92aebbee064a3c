// A row for each function, beside what it cost in the baseline.
import fields
import ./atlas { Atlas }
import ./charges { containing, containing_any, running, running_any }
import ./costs { Appearances }
import ./stacks { Stack }

part proofs/ranking

// What one function costs, or several together. `change` is how many samples the total has gained
// on the baseline's.
pub data Tally { own: Int, total: Int, places: Int, baseline_total: Int, change: Int }

// A function's row. Its numbers are its positions in the two captures' totals. It has a tally's
// fields and not a tally, since the table is slower to sort by a nested field.
pub data Rank {
  name: Text,
  own: Int,
  total: Int,
  places: Int,
  baseline_total: Int,
  change: Int,
  number: Int?,
  baseline_number: Int?,
}

pub Rank is fields.Fields

pub fn Rank.tally(self) -> Tally {
  Tally {
    own: @own,
    total: @total,
    places: @places,
    baseline_total: @baseline_total,
    change: @change,
  }
}

// A function that's only in the baseline has a row too, since it may be what a fix removed.
pub fn rank(
  totals: Map<Text, Int>,
  self_times: Map<Text, Int>,
  atlas: Atlas,
  baseline_totals: Map<Text, Int>,
) -> List<Rank> {
  // Each function has one row, with its own figures.
  claim result.all_distinct(row => row.name)
  claim every name: Text {
    result.any(row => row.name == name) == (totals.has(name) or baseline_totals.has(name))
  }

  claim every row in result {
    row.total == (totals.get(row.name) else 0)
      and row.own == (self_times.get(row.name) else 0)
      and row.places == (atlas.places.get(row.name)?.size else 0)
      and row.baseline_total == (baseline_totals.get(row.name) else 0)
      and row.baseline_total + row.change == row.total
      and is_numbered(row, totals, baseline_totals)
  }

  names = totals.keys() + baseline_totals.keys().filter(name => not totals.has(name))
  names.map(name => {
    number = totals.position(name)
    Comparison { baseline_total, change } = compare(name, totals, baseline_totals)
    Rank {
      name,
      own: self_times.get(name) else 0,
      total: if number is some(at) { totals.value_at(at) } else { 0 },
      places: atlas.place_count(name),
      baseline_total,
      change,
      number,
      baseline_number: baseline_totals.position(name),
    }
  })
}

pub data Comparison { baseline_total: Int, change: Int }

// The inspector shows just this part of a row, which is quick since it needs no tree.
pub fn compare(
  function: Text,
  totals: Map<Text, Int>,
  baseline_totals: Map<Text, Int>,
) -> Comparison {
  claim result.baseline_total == (baseline_totals.get(function) else 0)
  claim result.baseline_total + result.change == (totals.get(function) else 0)

  baseline_total = baseline_totals.get(function) else 0
  Comparison { baseline_total, change: (totals.get(function) else 0) - baseline_total }
}

// What some of the rows cost together.
pub fn together(rows: [Rank], current: Appearances, baseline: Appearances) -> Tally {
  claim result.own == rows.sum(row => row.own)
  claim result.places == rows.sum(row => row.places)
  claim result.baseline_total + result.change == result.total
  claim if every row in rows { is_numbered(row, current.totals, baseline.totals) } {
    result.total == containing_any(current.stacks, rows.map(row => row.name))
      and result.baseline_total == containing_any(baseline.stacks, rows.map(row => row.name))
  }

  // A sample has one function running, but may have several of these on its stack. So self times
  // can be added up, and totals can't.
  total = current.total_of(rows.map(row => row.number))
  baseline_total = baseline.total_of(rows.map(row => row.baseline_number))
  Tally {
    own: rows.sum(row => row.own),
    total,
    places: rows.sum(row => row.places),
    baseline_total,
    change: total - baseline_total,
  }
}
