// Which steps to offer a person.
import ./names
import ./script
import ./steps { Step }

const most_offers = 50
const trims: List<Step> = [:trim_names, :trim_offsets]

// A merge is offered from its first letter, though it isn't a step until it has a name.
pub type Offer = step(Step) | unfinished_merge(pattern: Text)

pub fn for_function(function: Str) -> List<Step> {
  var offered: List<Step> = [:hoist(function), :dissolve(function), :fold(function)]
  if names.library_of(function) is some(library) { offered.push(:collapse(library)) }
  offered + [:absorb(function), :exclude(function)]
}

pub fn for_typing(typed: Str, functions: [Text]) -> List<Offer> {
  var offered = matching(typed, functions).map(step => Offer.step(step))
  match typed_merge(typed) {
    some(:step(merge)) => offered.insert(0, :step(merge))
    some(start) if typed.is_blank() => offered.insert(1 + trims.size, start)
    // These may be the first words of a search, as for "merge_sort".
    some(start) => offered.push(start)
    none => {}
  }

  offered
}

fn typed_merge(typed: Str) -> Offer? {
  (verb, rest) = typed.trim().cut(' ')
  target = rest
    else return if "merge".starts_with(verb.lower_ascii()) {
      Offer.unfinished_merge("")
    } else {
      none
    }

  if verb.lower_ascii() != "merge" { return none }
  if script.parse_merge(target) is some(merge) { return :step(merge) }
  :unfinished_merge("{target} ".cut_last_text(" into ").0.trim())
}

// Returns the steps that fit every word that was typed, in the order of their functions.
// Those whose whole title was typed come first, led by the one that has the same capitals.
pub fn matching(typed: Str, functions: [Text]) -> List<Step> {
  wanted = typed.trim().lower_ascii()
  words = wanted.words().list()

  // Somebody who types "set" is after a function, and not "offsets".
  fitting_trims =
    trims.filter(step => words.all(word => " {step.title()}".lower_ascii().contains(" {word}")))

  var exact = Set<Step>(), others = Set<Step>()
  for step in [Step.fold_all]
      + fitting_trims
      + functions.flat_map(function => for_function(function)) {
    (verb, target) = (step.verb.lower_ascii(), step.target().lower_ascii())
    if "{verb} {target}" == wanted {
      exact.add(step)
    } else if others.size < most_offers
        and words.all(word => verb.starts_with(word) or target.contains(word)) {
      others.add(step)
    }
  }

  exact.keys().sorted_by(step => not typed.trim().ends_with(step.target())) + others.keys()
}

expect matching("DIS wrap", ["main", "a::Wrap"]) == [:dissolve("a::Wrap")]
expect matching("solve", ["main", "solve"]).all(step => step.target() == "solve")
expect matching("collapse", ["px!a", "px!b", "main"]) == [:collapse("px!")]
expect matching("hoist f", ["fast", "f"]) == [:hoist("f"), :hoist("fast")]
expect matching("", []) == [:fold_all, :trim_names, :trim_offsets]
expect matching("trim", ["trim"])[..3] == [:trim_names, :trim_offsets, :hoist("trim")]
expect matching("off", []) == [:trim_offsets] and matching("set", ["set"])[0] == :hoist("set")
expect matching("exclude update", ["Update", "update"]) == [:exclude("update"), :exclude("Update")]

expect for_typing("", ["f"])[3..5] == [:unfinished_merge(""), :step(:hoist("f"))]
expect for_typing("merge sort", ["merge_sort"])[0] == :step(:hoist("merge_sort"))
expect for_typing(" Merge a* into b ", []) == [:step(:merge("a*", "b"))]
expect for_typing("mer", []) == [:unfinished_merge("")] and for_typing("mer a into b", []) == []

expect ["merge a", "merge a into", "merge a into b;c"].all(
  typed => for_typing(typed, []) == [:unfinished_merge("a")]
)
