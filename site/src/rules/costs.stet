// Each function's total and self time, wherever it's called from.
import ./charges { containing, running }
import ./meaning { after_steps }
import ./replay { as_traced, replay, traced }
import ./stacks { Stack }
import ./steps { Step }

part proofs/costs

// Each function's total, and which stacks it appears in. With that, the total of several functions
// needs no look at the frames, of which a large capture has millions.
//
// A function's number is its position in `totals`, and `lists` has its stacks' positions there.
pub type Appearances {
  pub readonly stacks: ProofOnly<List<Stack>>,
  pub readonly totals: Map<Text, Int>,
  lists: List<List<Size>>,
  counts: List<Int>,
}
  // A function's total has each sample that it appears in, once, however deeply it recurses there.
  claim every name: Text { (@totals.get(name) else 0) == containing(@stacks, name) }
  // So no function can ever seem to take more than all of the time.
  claim every _, total in @totals { total <= @stacks.sum(stack => stack.count) }
  // A function that isn't there isn't listed.
  claim every _, total in @totals { total > 0 }
  claim are_listed(@stacks, @totals, @lists)
  claim @counts.size == @stacks.size and every at, stack in @stacks { @counts[at] == stack.count }

pub fn Appearances.new(stacks: [Stack]) -> Appearances {
  claim result.stacks == stacks

  var totals = Map<Text, Int>(), lists = List<List<Size>>()
  for at, stack in stacks {
    // No list has this stack yet, which is what `charge_once` needs.
    invariant are_listed(stacks[..at], totals, lists)

    charge_once(edit totals, edit lists, stack, at)
  }

  Appearances { stacks: proof_only(stacks), totals, lists, counts: stacks.map(it => it.count) }
}

fn charge_once(edit totals: Map<Text, Int>, edit lists: List<List<Size>>, stack: Stack, at: Size) {
  proved require lists.size == totals.size and every _, total in totals { total > 0 }
  proved require every name: Text { not is_listed(name, at, totals, lists) }
  claim lists.size == totals.size and every _, total in totals { total > 0 }
  claim every name: Text {
    charge = if stack.frames.has(name) { stack.count } else { 0 }
    (totals.get(name) else 0) == ((old totals).get(name) else 0) + charge
  }

  claim every name: Text {
    every it: Size {
      is_listed(name, it, totals, lists)
        == (is_listed(name, it, old totals, old lists) or (it == at and stack.frames.has(name)))
    }
  }

  for depth, frame in stack.frames {
    invariant lists.size == totals.size and every _, total in totals { total > 0 }
    invariant every name: Text {
      charge = if stack.frames[..depth].has(name) { stack.count } else { 0 }
      (totals.get(name) else 0) == ((old totals).get(name) else 0) + charge
    }

    invariant every name: Text {
      every it: Size {
        is_listed(name, it, totals, lists)
          == (is_listed(name, it, old totals, old lists)
            or (it == at and stack.frames[..depth].has(name)))
      }
    }

    invariant every name in stack.frames[..depth] {
      totals.position(name) is some(number) and lists[number].last() == at
    }

    number = totals.position_or_insert(frame, 0)
    if number == lists.size { lists.push([]) }
    if lists[number].last() == at { continue }

    lists[number].push(at)
    totals.value_at(number) += stack.count
  }
}

// The total of several functions has each sample once too, even if one of them calls another. They
// go by number, since looking up 100,000 names would hold up typing.
pub fn Appearances.total_of(self, numbers: [Int?]) -> Int {
  claim result
    == @stacks.sum(stack => if has_numbered(stack, @totals, numbers) { stack.count } else { 0 })

  var is_charged = List.filled(@counts.size, false)
  for done, number in numbers {
    invariant is_charged.size == @stacks.size
    invariant every at, stack in @stacks {
      is_charged[at] == has_numbered(stack, @totals, numbers[..done])
    }

    set_true(edit is_charged, @lists[number else continue])
  }

  var total = 0
  for at, count in @counts {
    invariant total == @stacks[..at].sum(stack => if has_numbered(stack, @totals, numbers) {
      stack.count
    } else {
      0
    })

    if is_charged[at] { total += count }
  }

  total
}

fn set_true(edit flags: List<Bool>, positions: [Size]) {
  claim flags.size == (old flags).size
  claim every at: Size {
    if at < flags.size { flags[at] == ((old flags)[at] or positions.has(at)) }
  }

  for at in positions { flags[at] = true }
}

// A function's self time has the samples in which it was the one running.
pub fn self_times(stacks: [Stack]) -> Map<Text, Int> {
  claim every name: Text { (result.get(name) else 0) == running(stacks, name) }

  var found = Map<Text, Int>()
  for i, stack in stacks {
    invariant every name: Text { (found.get(name) else 0) == running(stacks[..i], name) }

    if stack.frames.last() is some(name) { found.get_or_insert(name, 0) += stack.count }
  }

  found
}
