// A row for each function, beside what it cost in another capture.
import fields
import ./atlas { Atlas }
import ./costs { Appearances, containing_any }

// `before` is its total in the other capture, and `change` is how many samples it has gained.
pub data Rank { name: Text, own: Int, total: Int, places: Int, before: Int, change: Int }
pub Rank is fields.Fields

// A function that's only in the other capture has a row too, since it may be what a fix removed.
pub fn rank(
  totals: Map<Text, Int>,
  self_times: Map<Text, Int>,
  atlas: Atlas,
  earlier: Map<Text, Int>,
) -> List<Rank> {
  // Each function has one row, with its own figures.
  claim result.all_distinct(row => row.name)
  claim every name: Text {
    result.any(row => row.name == name) == (totals.has(name) or earlier.has(name))
  }

  claim every row in result {
    row.total == (totals.get(row.name) else 0)
      and row.own == (self_times.get(row.name) else 0)
      and row.places == (atlas.places.get(row.name)?.size else 0)
      and row.before == (earlier.get(row.name) else 0)
      and row.before + row.change == row.total
  }

  Set.of(totals.keys() + earlier.keys()).keys().map(name => {
    (total, before) = (totals.get(name) else 0, earlier.get(name) else 0)
    Rank {
      name,
      own: self_times.get(name) else 0,
      total,
      places: atlas.place_count(name),
      before,
      change: total - before,
    }
  })
}

// What some of the rows cost together. In place of a name, it says how many they are.
pub fn together(rows: [Rank], now: Appearances, earlier: Appearances) -> Rank {
  claim result.own == rows.sum(row => row.own) and result.places == rows.sum(row => row.places)
  claim result.total == containing_any(now.stacks, rows.map(row => row.name))
  claim result.before == containing_any(earlier.stacks, rows.map(row => row.name))
  claim result.before + result.change == result.total

  // A sample has one function running, but may have several of these on its stack. So self times
  // can be added up, and totals can't.
  names = rows.map(row => row.name)
  (total, before) = (now.total_of(names), earlier.total_of(names))
  Rank {
    name: rows.size.with_noun("function", "functions"),
    own: rows.sum(row => row.own),
    total,
    places: rows.sum(row => row.places),
    before,
    change: total - before,
  }
}
