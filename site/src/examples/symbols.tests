import ../rules/breakdowns
import ../rules/replay { replay }
import ../rules/stacks { sample_count }

test "the lookup has a fifth of the capture, under many names that each look harmless" {
  reading = folded.parse(raw_names())
  expect reading.bad_lines.is_empty()

  all = sample_count(reading.stacks)
  names = breakdowns.made_from(replay(reading.stacks, [:trim_names]), "Core::Map::Find")
  expect names.size > 100 and names.all((_, count) => count * 100 < all)
  expect names.values().sum() * 5 > all
}

test "trimming gives back the game's own names" {
  trimmed = replay(folded.parse(raw_names()).stacks, [:trim_names]).stacks
  plain = folded.parse(harbor.slow_frame().replace(harbor.culprit, "Core::Map::Find")).stacks
  expect folded.write(trimmed) == folded.write(replay(plain, [:absorb("Core::Map::Find")]).stacks)
}
