// Sharing the van among the minimums, which it may be too small to cover.

// Deals bundles like cards, one at a time to each agent who still has some `due`, and returns how
// many each agent gets.
pub fn deal(due: [Int], loaded: Size) -> List<Int> {
  require due.all(bundles => bundles >= 0)
  claim result.size == due.size
  claim every i in 0..due.size { 0 <= result[i] <= due[i] }
  claim result.sum() <= loaded

  // An agent is only left short if the van is empty.
  claim result.sum() == loaded or every i in 0..due.size { result[i] == due[i] }
  claim is_even(result, due)

  var dealt = List.filled(due.size, 0), left: Int = loaded
  for round in 0..(due.max() else 0) {
    invariant dealt.size == due.size and left >= 0 and dealt.sum() + left == loaded

    // Each round starts level: everyone has had one bundle a round, or all that they're due.
    invariant every i in 0..due.size { dealt[i] == min(due[i], round) }

    for agent in 0..due.size {
      invariant dealt.size == due.size and left >= 0 and dealt.sum() + left == loaded

      // Only those listed earlier have had this round's bundle, so stopping here is still even.
      invariant every i in 0..due.size {
        dealt[i] == min(due[i], if i < agent { round + 1 } else { round })
      }

      if left == 0 { return dealt }
      if dealt[agent] < due[agent] {
        dealt[agent] += 1
        left -= 1
      }
    }
  }

  dealt
}

// An agent who is short is at most one bundle behind those listed earlier, and isn't behind anyone
// listed later.
pub spec fn is_even(dealt: [Int], due: [Int]) -> Bool {
  every short in 0..due.size {
    dealt[short] == due[short] or every other in 0..due.size {
      dealt[other] <= dealt[short] + if other < short { 1 } else { 0 }
    }
  }
}
