// Which steps to offer a person.
import ./names
import ./steps { Step }

const most_offers = 50
const trims: List<Step> = [:trim_names, :trim_offsets]

pub fn for_function(function: Str) -> List<Step> {
  var offered: List<Step> = [:hoist(function), :dissolve(function), :fold(function)]
  if names.library_of(function) is some(library) { offered.push(:collapse(library)) }
  offered + [:absorb(function), :exclude(function)]
}

// Returns the steps that fit every word that was typed, in the order of their functions.
// Those whose whole title was typed come first, led by the one that has the same capitals.
pub fn matching(typed: Str, functions: [Text]) -> List<Step> {
  wanted = typed.trim().lower_ascii()
  words = wanted.words().list()

  // Somebody who types "set" is after a function, and not "offsets".
  fitting_trims =
    trims.filter(step => words.all(word => " {step.title()}".lower_ascii().contains(" {word}")))

  var exact = Set<Step>(), others = Set<Step>()
  for step in [Step.fold_all]
      + fitting_trims
      + functions.flat_map(function => for_function(function)) {
    (verb, target) = (step.verb.lower_ascii(), step.target().lower_ascii())
    if "{verb} {target}" == wanted {
      exact.add(step)
    } else if others.size < most_offers
        and words.all(word => verb.starts_with(word) or target.contains(word)) {
      others.add(step)
    }
  }

  exact.keys().sorted_by(step => not typed.trim().ends_with(step.target())) + others.keys()
}

expect matching("DIS wrap", ["main", "a::Wrap"]) == [:dissolve("a::Wrap")]
expect matching("solve", ["main", "solve"]).all(step => step.target() == "solve")
expect matching("collapse", ["px!a", "px!b", "main"]) == [:collapse("px!")]
expect matching("hoist f", ["fast", "f"]) == [:hoist("f"), :hoist("fast")]
expect matching("", []) == [:fold_all, :trim_names, :trim_offsets]
expect matching("trim", ["trim"])[..3] == [:trim_names, :trim_offsets, :hoist("trim")]
expect matching("off", []) == [:trim_offsets] and matching("set", ["set"])[0] == :hoist("set")
expect matching("exclude update", ["Update", "update"]) == [:exclude("update"), :exclude("Update")]
