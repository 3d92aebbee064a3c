// A row for each function, beside what it cost in another capture.
import fields
import ./atlas { Atlas }
import ./charges { containing, containing_any, running, running_any }
import ./costs { Appearances }
import ./stacks { Stack }

part proofs/ranking

// `before` is its total in the other capture, and `change` is how many samples it has gained.
// `number` and `earlier_number` are its positions in the two captures' totals.
pub data Rank {
  name: Text,
  own: Int,
  total: Int,
  places: Int,
  before: Int,
  change: Int,
  number: Int? = none,
  earlier_number: Int? = none,
}

pub Rank is fields.Fields

// A function that's only in the other capture has a row too, since it may be what a fix removed.
pub fn rank(
  totals: Map<Text, Int>,
  self_times: Map<Text, Int>,
  atlas: Atlas,
  earlier: Map<Text, Int>,
) -> List<Rank> {
  // Each function has one row, with its own figures.
  claim result.all_distinct(row => row.name)
  claim every name: Text {
    result.any(row => row.name == name) == (totals.has(name) or earlier.has(name))
  }

  claim every row in result {
    row.total == (totals.get(row.name) else 0)
      and row.own == (self_times.get(row.name) else 0)
      and row.places == (atlas.places.get(row.name)?.size else 0)
      and row.before == (earlier.get(row.name) else 0)
      and row.before + row.change == row.total
      and is_numbered(row, totals, earlier)
  }

  Set.of(totals.keys() + earlier.keys()).keys().map(name => {
    (number, earlier_number) = (totals.position(name), earlier.position(name))
    total = if number is some(at) { totals.value_at(at) } else { 0 }
    before = if earlier_number is some(at) { earlier.value_at(at) } else { 0 }
    Rank {
      name,
      own: self_times.get(name) else 0,
      total,
      places: atlas.place_count(name),
      before,
      change: total - before,
      number,
      earlier_number,
    }
  })
}

// What some of the rows cost together. In place of a name, it says how many they are.
pub fn together(rows: [Rank], now: Appearances, earlier: Appearances) -> Rank {
  claim result.own == rows.sum(row => row.own) and result.places == rows.sum(row => row.places)
  claim result.before + result.change == result.total
  claim if every row in rows { is_numbered(row, now.totals, earlier.totals) } {
    result.total == containing_any(now.stacks, rows.map(row => row.name))
      and result.before == containing_any(earlier.stacks, rows.map(row => row.name))
  }

  // A sample has one function running, but may have several of these on its stack. So self times
  // can be added up, and totals can't.
  total = now.total_of(rows.map(row => row.number))
  before = earlier.total_of(rows.map(row => row.earlier_number))
  Rank {
    name: rows.size.with_noun("function", "functions"),
    own: rows.sum(row => row.own),
    total,
    places: rows.sum(row => row.places),
    before,
    change: total - before,
  }
}
