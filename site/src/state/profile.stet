// Everything that's worked out from the open capture and the steps.
import ../rules/atlas { Atlas }
import ../rules/costs { Appearances }
import ../rules/leads { find }
import ../rules/ranking { rank }
import ../rules/replay { replay, upside_down }
import ../rules/stacks { sample_count }
import ../rules/tree { build }
import ./captures
import ./editor

pub var is_upside_down = false

// Every share on the page is out of this, so that it means the same before and after a step.
pub live captured = sample_count(captures.reading.stacks)

pub live steps = editor.recipe.steps()
pub live reshaped = replay(captures.reading.stacks, @steps)

live upright_tree = build(@reshaped.stacks)
live upright_atlas = Atlas(@upright_tree)

// These are what's drawn, whichever way up that is.
pub live tree = if @is_upside_down { build(upside_down(@reshaped.stacks)) } else { @upright_tree }
pub live atlas = if @is_upside_down { Atlas(@tree) } else { @upright_atlas }

// Rule 1 is proved of the functions above. This is for how they're wired together here.
tested claim @tree.samples() + @reshaped.excluded() == @captured

pub live appearances = Appearances(@reshaped.stacks)
pub live totals = @appearances.totals
pub live self_times = costs.self_times(@reshaped.stacks)

pub live leads = find(@reshaped.stacks, @upright_tree, @upright_atlas, @totals)

// The functions that are left in the tree, heaviest first.
pub live functions = @totals.map((name, total) => (-total, name)).sorted().map(it => it.1)

// The baseline goes through the same steps. It has no samples if none has been chosen.
pub live baseline_captured = sample_count(captures.baseline_reading.stacks)
pub live baseline = replay(captures.baseline_reading.stacks, @steps)
pub live baseline_appearances = Appearances(@baseline.stacks)
pub live baseline_totals = @baseline_appearances.totals

pub live ranks = rank(@totals, @self_times, @upright_atlas, @baseline_totals)

// What each step that's switched on did, by its entry's id.
pub live effects = editor.recipe.effects_by_id(@reshaped.effects)

pub fn turn(is_upside_down: Bool) { @is_upside_down = is_upside_down }
