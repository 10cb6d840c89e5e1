// Offers a pixel a candidate, by coding whether that's its color.
//
// A pixel's candidate list is all that it's offered, whether a candidate came from a shortcut or
// from the proposals. Only proofs keep the lists, so they cost nothing.
import ./arithmetic { Coder }
import ./estimate { Estimate }
import ./history { Stance }
import ./judge { Evidence, Judge, RankClass }
import ./neighborhood { Patch, Place }
import ./numbers { Unsigned }

// What the pixels of one span have been offered so far.
pub type Offers<N: Unsigned> { pub readonly made: ProofOnly<List<(Place, N)>> }

// Whether no color appears twice in any pixel's candidate list.
pub spec fn Offers.are_distinct(self) -> Bool {
  every later in 0..@made.size {
    every earlier in 0..later { @made[earlier] != @made[later] }
  }
}

pub inline fn Offers.new<N: Unsigned>() -> Offers<N> { Offers { made: proof_only([]) } }

// Whether they're distinct, and this pixel and those after it have had none.
pub spec fn Offers.are_before(self, x: Int) -> Bool {
  @are_distinct() and every offer in @made { offer.0 < x }
}

// The same, except that this pixel may have been offered this color.
pub spec fn Offers.end_with(self, x: Int, color: N?) -> Bool {
  @are_distinct() and every offer in @made { offer.0 < x or (offer.0 == x and offer.1 == color) }
}

pub inline fn Offers.by_estimate(
  edit self,
  patch: Patch<N>,
  x: Place,
  candidate: N,
  edit coder: any Coder,
  edit estimate: Estimate,
) -> Bool {
  claim @made == old @made + [(x, candidate)]

  @made = proof_only(@made + [(x, candidate)])
  estimate.code(edit coder, patch.at(x) == candidate)
}

pub inline fn Offers.by_judge(
  edit self,
  patch: Patch<N>,
  x: Place,
  candidate: N,
  edit coder: any Coder,
  edit judge: Judge,
  evidence: Evidence,
  stances: (Stance, Stance),
  class: RankClass,
) -> Bool {
  claim @made == old @made + [(x, candidate)]

  @made = proof_only(@made + [(x, candidate)])
  judge.code(edit coder, evidence, stances, class, patch.at(x) == candidate)
}
