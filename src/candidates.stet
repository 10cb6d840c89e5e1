// One pixel's list of likely colors, best first. A color's position in it is its rank.
//
// The list is never written out. Its colors are taken one at a time from the proposals, and taking
// one strikes out every proposal of the same color.
import masks
import ./numbers { Unsigned }

// There's room for four colors from history and twelve neighbors.
pub const capacity = 16

pub type Turn = u8 where it < capacity

// Each bit of `open` says whether one proposal is still to be considered.
pub type Candidates<N: Unsigned> { proposals: [N; capacity], pub readonly open: u16 }

pub inline fn Candidates.new<N: Unsigned>(proposals: [N; capacity], open: u16) -> Candidates<N> {
  Candidates { proposals, open }
}

fn Candidates.is_open(self, turn: masks.Lane16) -> Bool { (@open >> turn) & 1 == 1 }

// Whether this color is still to come.
pub spec fn Candidates.has(self, color: N) -> Bool {
  any turn in 0..capacity { @is_open(turn) and @proposals[turn] == color }
}

// Whether `after` has lost every proposal of this color, and no other.
fn is_struck<N: Unsigned>(before: Candidates<N>, after: Candidates<N>, color: N) -> Bool {
  after.proposals == before.proposals
    and List
      .filled_by(capacity, turn => {
        after.is_open(turn) == (before.is_open(turn) and before.proposals[turn] != color)
      })
      .all(is_right => is_right)
}

// Rules out a color that already has a rank.
pub inline fn Candidates.strike(edit self, color: N) {
  claim is_struck(old self, self, color)
  claim not @has(color)

  same = masks.bitmask_x16(turn => @proposals[turn] == color)
  @open &= ~same
}

// The next candidate, and which proposal it was.
pub inline fn Candidates.next(edit self) -> (N, masks.Lane16)? {
  // No color appears twice, since a candidate comes from an open proposal and is then struck out.
  claim match result {
    some((color, turn)) =>
      (old self).is_open(turn) and color == @proposals[turn] and is_struck(old self, self, color)
    none => old @open == 0 and @open == 0
  }

  claim result is none or @open < old @open
  claim if result is some((color, _)) {
    (old self).has(color) and every left: N {
      if @has(left) { left != color and (old self).has(left) }
    }
  }

  if @open == 0 { return none }
  turn = @open.trailing_zeros()
  color = @proposals[turn]
  @strike(color)
  (color, turn)
}
