// Everything that's worked out from the open capture and the steps.
import ../rules/atlas { Atlas }
import ../rules/replay { replay, upside_down }
import ../rules/stacks { sample_count }
import ../rules/tree { build }
import ./captures

pub var is_upside_down = false

// Every share on the page is out of this, so that it means the same before and after a step.
pub live captured = sample_count(captures.reading.stacks)

pub live reshaped = replay(captures.reading.stacks, [])

pub live tree = if @is_upside_down {
  build(upside_down(@reshaped.stacks))
} else {
  build(@reshaped.stacks)
}

pub live atlas = Atlas(@tree)
