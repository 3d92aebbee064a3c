part of ranking

// Whichever of the table's rows a search finds, their line has each sample once.
pub proof fn found_functions_are_charged_once(
  stacks: [Stack],
  current: Appearances,
  baseline: Appearances,
  atlas: Atlas,
  found: [Rank],
) {
  require current.stacks == stacks and found.all_distinct(row => row.name)

  spec names = found.map(row => row.name)
  claim if costs.self_times(stacks) returns self_times {
    if rank(current.totals, self_times, atlas, baseline.totals) returns rows {
      if found.all(row => rows.has(row)) and together(found, current, baseline) returns line {
        line.own == running_any(stacks, names)
          and line.total == containing_any(stacks, names)
          and line.baseline_total == containing_any(baseline.stacks, names)
          // So they never seem to take more than all of the time, or less than one of them does.
          and line.own <= line.total <= stacks.sum(stack => stack.count)
          and every row in found {
            row.total <= line.total and row.baseline_total <= line.baseline_total
          }
      }
    }
  }

  self_times_add_up(stacks, names)
  running_is_within_total(stacks, names)
  prove if every row in found { row.own == running(stacks, row.name) } {
    found.sum(row => row.own) == names.sum(name => running(stacks, name))
  }

  prove every row in found {
    containing(stacks, row.name) <= containing_any(stacks, names)
      and containing(baseline.stacks, row.name) <= containing_any(baseline.stacks, names)
  } by {
    // A sample that has one of the functions is among those that have any.
    one_is_within_all(stacks, names, row.name)
    one_is_within_all(baseline.stacks, names, row.name)
  }
}

proof fn one_is_within_all(stacks: [Stack], names: [Text], name: Text) {
  require names.has(name)
  claim containing(stacks, name) <= containing_any(stacks, names)
}

proof fn running_is_within_total(stacks: [Stack], names: [Text]) {
  claim running_any(stacks, names)
    <= containing_any(stacks, names)
    <= stacks.sum(stack => stack.count)
}

// Only one function is running in a sample, so self times add up.
proof fn self_times_add_up(stacks: [Stack], names: [Text]) {
  require names.all_distinct(name => name)
  claim names.sum(name => running(stacks, name)) == running_any(stacks, names)

  if not names.is_empty() { self_times_add_up(stacks, names[..names.size - 1]) }
}

spec fn is_numbered(row: Rank, totals: Map<Text, Int>, baseline_totals: Map<Text, Int>) -> Bool {
  row.number == totals.position(row.name)
    and row.baseline_number == baseline_totals.position(row.name)
}
