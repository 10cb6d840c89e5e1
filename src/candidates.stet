// One pixel's list of likely colors, best first. A color's position in it is its rank.
//
// Nearly every pixel has the first color that's proposed, so the list is only built as far as the
// pixel's own rank.

// There's room for a color that was tried first, four from history and twelve neighbors.
pub const capacity = 17

type Count = Int where 0 <= it <= capacity

pub type Candidates { slots: [u32; capacity], pub readonly size: Count }
  // No color appears twice.
  claim every i in 0..@size {
    every j in 0..i { @slots[i] != @slots[j] }
  }

pub inline fn Candidates.new() -> Candidates { Candidates { slots: [0; capacity], size: 0 } }

pub fn Candidates.colors(self) -> [u32] { @slots[..@size] }

// Gives the color the next rank, unless it has one already. Returns whether it did.
pub inline fn Candidates.add(edit self, color: u32) -> Bool {
  require @size < capacity

  // Only a repeat is turned away, and the ranks that were given out don't change.
  claim result == not (old self).colors().has(color)
  claim @colors() == if result { (old self).colors() + [color] } else { (old self).colors() }

  for rank in 0..@size {
    if @slots[rank] == color { return false }
  }

  @slots[@size] = color
  @size += 1
  true
}
