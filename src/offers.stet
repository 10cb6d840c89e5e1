// Offers a pixel a candidate, by coding whether that's its color.
//
// A pixel's candidate list is all that it's offered, whether a candidate came from a shortcut or
// from the proposals. Only proofs keep the lists, so they cost nothing.
import ./arithmetic { Coder }
import ./estimate { Estimate }
import ./history { Stance }
import ./judge { Evidence, Judge, RankClass }
import ./neighborhood { Patch, Place }
import ./numbers { Unsigned }

// What the pixels of one span have been offered so far.
pub type Offers<N: Unsigned> { pub readonly made: ProofOnly<List<(Place, N)>> }
  // No color appears twice in a pixel's candidate list.
  claim every later in 0..@made.size {
    every earlier in 0..later { @made[earlier] != @made[later] }
  }

pub inline fn Offers.new<N: Unsigned>() -> Offers<N> { Offers { made: proof_only([]) } }

// Whether nothing has been offered to this pixel, or to any after it.
pub spec fn Offers.are_before(self, x: Int) -> Bool {
  every offer in @made { offer.0 < x }
}

// Whether this pixel has been offered no color but this one, and those after it have had nothing.
pub spec fn Offers.end_with(self, x: Int, color: N) -> Bool {
  every offer in @made { offer.0 < x or (offer.0 == x and offer.1 == color) }
}

pub inline fn Offers.by_estimate(
  edit self,
  patch: Patch<N>,
  x: Place,
  candidate: N,
  edit coder: any Coder,
  edit estimate: Estimate,
) -> Bool {
  proved require not @made.has((x, candidate))
  claim @made == old @made + [(x, candidate)]

  @made = proof_only(@made + [(x, candidate)])
  estimate.code(edit coder, patch.at(x) == candidate)
}

pub inline fn Offers.by_judge(
  edit self,
  patch: Patch<N>,
  x: Place,
  candidate: N,
  edit coder: any Coder,
  edit judge: Judge,
  evidence: Evidence,
  stances: (Stance, Stance),
  class: RankClass,
) -> Bool {
  proved require not @made.has((x, candidate))
  claim @made == old @made + [(x, candidate)]

  @made = proof_only(@made + [(x, candidate)])
  judge.code(edit coder, evidence, stances, class, patch.at(x) == candidate)
}
