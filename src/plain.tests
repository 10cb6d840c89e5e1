// A slow, plain encoder for a file's body, which shares no code with the real one.
//
// It looks at the whole grid, builds each pixel's candidate list in full, and keeps everything that
// it learns in Maps. So it also serves as the description of the format.
import ./drawings
import ./grid as compact

data Grid { width: Int, height: Int, color_count: Int, numbers: List<u32> }

data Slot { tag: Int, latest: Int, earlier: Int, outcomes: List<Bool>, streak: Int }

// A table's name and an index into it. Wide regions have their own tables.
type Context = (Text, Int)

type Plain {
  low: Int = 0,
  high: Int = 0xffff_ffff,
  output: List<u8> = [],
  estimates: Map<Context, (Int, Int)> = Map(),  // A chance out of 2^25, and the bits seen.
  weights: Map<Context, List<Int>> = Map(),
  slots: Map<Context, Slot> = Map(),
  orders: Map<Context, List<Int>> = Map(),
  colors_seen: Int = 1,
}

fn spelled_out(given: compact.Grid) -> Grid {
  Grid {
    width: given.shape.width,
    height: given.shape.height,
    color_count: given.colors.size,
    numbers: drawings.numbers_of(given),
  }
}

pub fn find_checkered(given: compact.Grid) -> List<Bool> {
  grid = spelled_out(given)
  var checkered = List<Bool>()
  for top in 0..grid.height by 16 {
    for left in 0..grid.width by 16 {
      var pixels = 0, checkers = 0
      for y in top..min(top + 16, grid.height) {
        for x in left..min(left + 16, grid.width) {
          pixels += 1
          checkers += Int(x >= 4 and y >= 4 and is_checker(grid, x, y))
        }
      }

      checkered.push(32 * checkers >= pixels)
    }
  }

  checkered
}

fn is_checker(grid: Grid, x: Int, y: Int) -> Bool {
  color = pixel(grid, x, y)
  color != pixel(grid, x - 1, y)
    and color != pixel(grid, x, y - 1)
    and (color == pixel(grid, x - 4, y) or color == pixel(grid, x, y - 4))
}

// The body that a file should have.
pub fn best_body(grid: compact.Grid) -> List<u8> {
  checkered = find_checkered(grid)
  (all_narrow, trial) = (encode(grid, checkered.map(_ => false)), encode(grid, checkered))
  winners =
    List.filled_by(checkered.size, i => checkered[i] and trial.costs[i] < all_narrow.costs[i])
  mixed = encode(grid, winners)
  if mixed.body.size < all_narrow.body.size { mixed.body } else { all_narrow.body }
}

pub data Encoded { costs: List<Int>, body: List<u8> }

pub fn encode(given: compact.Grid, is_wide: [Bool]) -> Encoded {
  grid = spelled_out(given)
  var plain = Plain {}, costs = List.filled(is_wide.size, 0)
  columns = (grid.width + 15) / 16
  for y in 0..grid.height {
    first = y / 16 * columns
    for column in 0..if y % 16 == 0 { columns } else { 0 } {
      left = column > 0 and is_wide[first + column - 1]
      above = y > 0 and is_wide[first + column - columns]
      plain.put_learned(("region", 2 * Int(left) + Int(above)), is_wide[first + column])
    }

    for column in 0..columns {
      xs = List.filled_by(min(16, grid.width - 16 * column), i => 16 * column + i)
      before = plain.cost()
      plain.put_span(grid, xs, y, is_wide[first + column])
      costs[first + column] += plain.cost() - before
    }
  }

  Encoded { costs, body: plain.output + [u8(plain.high >> 24)] }
}

// In 256ths of a bit, going by the top 9 bits of the interval's length.
fn Plain.cost(self) -> Int {
  width = (@high - @low).bit_width()
  fraction = F64(((@high - @low) << 9) >> width) / 256.0
  256 * (8 * @output.size - width) - Int(256.0 * fraction.log2())
}

fn pixel(grid: Grid, x: Int, y: Int) -> Int {
  if 0 <= x < grid.width and y >= 0 { grid.numbers[y * grid.width + x] } else { 0 }
}

// Each neighbor is so far to the right, and so far up.
const narrow = [(-1, 0), (0, 1), (1, 1), (-1, 1), (-2, 0), (0, 2)]

const wide = [
  (-4, 0),
  (0, 4),
  (-2, 2),
  (2, 2),
  (-2, 0),
  (0, 2),
  (-1, 1),
  (1, 1),
  (-1, 0),
  (0, 1),
  (-4, 4),
  (4, 4),
]

// The pairs of neighbors whose equalities make the pattern.
const narrow_pairs = [(0, 1), (0, 3), (0, 2), (1, 3), (1, 2), (3, 2), (0, 4), (1, 5)]
const wide_pairs = [(0, 1), (0, 10), (1, 10), (1, 11), (2, 3), (4, 5), (6, 7), (8, 9)]

fn Plain.put_span(edit self, grid: Grid, xs: [Int], y: Int, is_wide: Bool) {
  flat = pixel(grid, xs[0] - 1, y)
  is_flat = xs.all(x => narrow.all(((right, up)) => {
    (up == 0 and x + right >= xs[0]) or pixel(grid, x + right, y - up) == flat
  }))

  if is_flat and not is_wide {
    is_filled = xs.all(x => pixel(grid, x, y) == flat)
    @put_learned(("flat span", min(flat, 255)), is_filled)
    if is_filled { return }
  }

  for x in xs { @put_pixel(grid, x, y, is_wide) }
}

fn Plain.put_pixel(edit self, grid: Grid, x: Int, y: Int, is_wide: Bool) {
  color = pixel(grid, x, y)
  kind = if is_wide { "wide" } else { "narrow" }
  offsets = if is_wide { wide[..] } else { narrow[..] }
  near = offsets.map(((right, up)) => pixel(grid, x + right, y - up))
  pairs = if is_wide { wide_pairs } else { narrow_pairs }
  pattern = number_of(pairs.map(((a, b)) => near[a] == near[b]))
  whole_key = hash(near.first_items(10))
  core_key =
    hash(if is_wide { [near[8], near[9], (y + 1) % 4 * 4 + x % 4] } else { near[..2].list() })
  (whole, core) = (@recall("{kind} whole", whole_key), @recall("{kind} core", core_key))

  // A flat neighborhood or a long streak gives a first candidate that's coded without mixing.
  var proposals = List<Int>()
  if not is_wide and near.all(each => each == near[0]) {
    @put_learned(("flat pixel", min(near[0], 255)), color == near[0])
    if color == near[0] { return }
    proposals.push(near[0])
  } else if whole is some(slot) and slot.streak >= 32 {
    @put_learned(("{kind} streak", min(slot.streak, 255).bit_width()), color == slot.latest)
    if color == slot.latest {
      @remember("{kind} whole", whole_key, color)
      return
    }

    proposals.push(slot.latest)
  }

  already_coded = proposals.size
  for found in [whole, core] {
    if found is some(slot) { proposals.extend([slot.latest, slot.earlier]) }
  }

  var order = @orders.get((kind, pattern)) else List.filled_by(near.size, i => i)
  candidates = Set.of(proposals + order.map(i => near[i])).keys()
  rank = candidates.find(color)
  for tried in already_coded..if rank is some(found) { found + 1 } else { candidates.size } {
    (candidate, class) = (candidates[tried], min(tried, 3))
    votes = number_of(near[..6].map(each => each == candidate))
    contexts: List<Context> = [
      ("{kind} pattern {class} {pattern}", votes),
      ("{kind} stances {class} {stance(whole, candidate)}", stance(core, candidate)),
      ("{kind} whole", Int(mix(whole_key, candidate) >> 48)),
      ("{kind} core", Int(mix(core_key, candidate) >> 48)),
    ]

    @put_mixed(("{kind} {class}", whole?.outcomes.size else 0), contexts, candidate == color)
  }

  if rank is none { @put_escape(color, grid.color_count) }
  if not proposals.has(color) and order.find_where(i => near[i] == color) is some(place) {
    order.swap(max(place - 1, 0), place)
    @orders[(kind, pattern)] = order
  }

  @remember("{kind} whole", whole_key, color)
  @remember("{kind} core", core_key, color)
}

fn Plain.put_escape(edit self, color: Int, color_count: Int) {
  if @colors_seen < color_count {
    @put_learned(("new color", 0), color == @colors_seen)
    if color == @colors_seen {
      @colors_seen += 1
      return
    }
  }

  width = (color_count - 1).bit_width()
  for done in 0..width {
    (above, bit) = (color >> (width - done), (color >> (width - done - 1)) % 2 == 1)
    if done < 16 { @put_learned(("number {done}", above), bit) } else { @put(32768, bit) }
  }
}

fn number_of(bits: [Bool]) -> Int { List.filled_by(bits.size, i => Int(bits[i]) << i).sum() }

fn mix(key: u64, number: Int) -> u64 {
  (key.rotate_left(23) +% u64(number + 1)) *% 0x9e37_79b9_7f4a_7c15
}

fn hash(numbers: [Int]) -> u64 {
  var key = u64(0)
  for number in numbers { key = mix(key, number) }
  key
}

fn Plain.recall(self, history: Str, key: u64) -> Slot? {
  slot = try @slots.get((history, Int(key >> 48)))
  if slot.tag == Int(key >> 32) { slot } else { none }
}

fn Plain.remember(edit self, history: Str, key: u64, color: Int) {
  var slot = Slot { tag: Int(key >> 32), latest: color, earlier: color, outcomes: [], streak: 0 }
  if @recall(history, key) is some(before) {
    is_repeat = before.latest == color
    slot.outcomes = before.outcomes.last_items(2) + [is_repeat]
    slot.earlier = if is_repeat { before.earlier } else { before.latest }
    slot.streak = if is_repeat { before.streak + 1 } else { 0 }
  }

  @slots[(history, Int(key >> 48))] = slot
}

fn stance(found: Slot?, color: Int) -> Int {
  slot = found else return 0
  standing = [slot.latest, slot.earlier].find(color) else 2
  3 * number_of(slot.outcomes + [true]) + standing
}

fn Plain.put_mixed(edit self, mixer: Context, contexts: [Context], bit: Bool) {
  inputs = contexts.map(context => {
    chance = (F64(@chance(context) / 16) + 0.5) / 4096.0
    (256.0 * (chance / (1.0 - chance)).ln()).round().to_int() else panic("the odds are finite")
  })

  weights = @weights.get(mixer) else List.filled(4, 20_000)
  odds = (List.filled_by(4, i => (weights[i] * inputs[i]) >> 8).sum() >> 8).clamp(-3072, 3072)
  chance = (65536.0 / (1.0 + (F64(-odds) / 256.0).exp())).to_int_clamped(1, 65535)
  @put(chance, bit)

  miss = 65536 * Int(bit) - chance
  @weights[mixer] = List.filled_by(4, i => {
    (weights[i] + ((miss * inputs[i] + 16_384) >> 15)).clamp(-524_288, 524_288)
  })

  for context in contexts { @learn(context, bit) }
}

fn Plain.chance(self, context: Context) -> Int {
  (@estimates.get(context) else (1 << 24, 0)).0 >> 9
}

fn Plain.learn(edit self, context: Context, bit: Bool) {
  (chance, seen) = @estimates.get(context) else (1 << 24, 0)
  target = if bit { (1 << 25) - 1 } else { 0 }
  step = 131_072 / (2 * min(seen, 127) + 3)
  @estimates[context] = (chance + (target - chance) * step / 65536, seen + 1)
}

fn Plain.put_learned(edit self, context: Context, bit: Bool) {
  @put(@chance(context), bit)
  @learn(context, bit)
}

fn Plain.put(edit self, chance: Int, bit: Bool) {
  split = @low + (@high - @low) * chance / 65536
  if bit { @high = split } else { @low = split + 1 }
  while @low >> 24 == @high >> 24 {
    @output.push(u8(@low >> 24))
    (@low, @high) = (@low % (1 << 24) * 256, @high % (1 << 24) * 256 + 255)
  }
}
