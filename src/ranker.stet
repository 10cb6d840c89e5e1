// Ranks a pixel's likely colors, and codes the rank of the color that it has.
//
// A rank is coded in unary: each candidate in turn gets a bit that says whether it's the one.
import arrays
import ./arithmetic { Coder }
import ./candidates { Candidates }
import ./estimate { Estimate }
import ./neighborhood { Neighborhood }

const pattern_count = 256

// A ranker is for neighborhoods of n pixels.
pub type Ranker<n> {
  // For each pattern of equalities, the order in which the neighbors are proposed.
  orders: List<[u8; n]>,
  by_pattern: List<Estimate>,
}

pub fn Ranker.new<n>() -> Ranker<n> {
  first_order: [u8; n] = arrays.filled_by(i => u8(i))
  Ranker {
    orders: List.filled(pattern_count, first_order),
    by_pattern: List.filled(pattern_count * n, Estimate.new()),
  }
}

// Returns the pixel's color, or none if it wasn't a candidate. A decoder ignores `color`.
pub inline fn Ranker.code<n>(
  edit self,
  edit coder: any Coder,
  around: Neighborhood<n>,
  color: u32,
) -> u32? {
  var candidates = Candidates.new()
  for place in 0..n {
    neighbor = @orders[around.pattern][place]
    candidate = around.colors[neighbor]
    if not candidates.add(candidate) { continue }
    if @by_pattern[Int(around.pattern) * n + neighbor].code(edit coder, candidate == color) {
      // A neighbor that was right moves up a place for this pattern.
      if place > 0 { @orders[around.pattern].swap(place - 1, place) }
      return candidate
    }
  }

  none
}
