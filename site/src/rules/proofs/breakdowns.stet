part of breakdowns

// From the capture on: after any steps, a function's Made from list adds up to its total, and each
// name in it has just the samples whose outermost call had that name.
pub proof fn made_from_shares_out_the_total(
  capture: [Stack],
  steps: [Step],
  function: Text,
  name: Text,
) {
  claim if replay(capture, steps) returns done {
    if made_from(done, function) returns found {
      (if Appearances(done.stacks) returns all {
        found.values().sum() == (all.totals.get(function) else 0)
      }) and (found.get(name) else 0) == charged_to(name, function, capture, steps)
    }
  }

  if replay(capture, steps) returns _ {
    prove captured_as(traced(capture, steps), function, name)
      == charged_to(name, function, capture, steps)
  }
}
