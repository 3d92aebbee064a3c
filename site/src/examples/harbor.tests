import ../rules/costs
import ../rules/folded
import ../rules/stacks { sample_count }
import ../rules/tree

test "the culprit has a fifth of the slow frame, in two hundred places that each look harmless" {
  reading = folded.parse(slow_frame())
  expect reading.bad_lines.is_empty()

  all = sample_count(reading.stacks)
  built = tree.build(reading.stacks)
  places = List.filled_by(built.size(), at => at).filter(at => built.name(at) == culprit)
  expect places.size == 200 and places.all(at => built.total[at] * 400 < all)
  expect (costs.Appearances(reading.stacks).totals.get(culprit) else 0) * 5 > all
}

test "the fix leaves it under a twentieth" {
  reading = folded.parse(after_the_fix())
  expect reading.bad_lines.is_empty()
  expect (costs.Appearances(reading.stacks).totals.get(culprit) else 0) * 20
    < sample_count(reading.stacks)
}
