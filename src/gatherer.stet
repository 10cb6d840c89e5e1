// Numbers a raster that comes in spans of any size, and holds little more than a piece of it.
import ./grid { Grid, GridBuilder, are_pieces_of, piece_of }
import ./picture { ColorSize, Shape }
import ./piece { Piece, piece_size }

pub type Gatherer {
  pub readonly shape: Shape,
  builder: GridBuilder,
  pending: List<u8> = [],
  pub readonly raster: ProofOnly<List<u8>> = proof_only([]),  // All the spans so far.
}
  claim is_split(@raster, @builder.pieces, @pending, @shape.color_size())
  claim @pending.size <= piece_size * @shape.color_size()

// Whether the raster is these whole pieces, and then the pending bytes.
spec fn is_split(raster: [u8], pieces: [Piece], pending: [u8], color_size: ColorSize) -> Bool {
  done = pieces.size * piece_size * color_size
  done <= raster.size and raster[done..] == pending and are_pieces_of(pieces, raster, color_size)
}

pub fn Gatherer.new(shape: Shape) -> Gatherer { Gatherer { shape, builder: GridBuilder.new() } }

pub fn Gatherer.add(edit self, span: [u8]) {
  claim @raster == old @raster + span

  full_size = piece_size * @shape.color_size()
  @raster = proof_only(@raster + span)
  @pending.extend(span)
  while @pending.size > full_size {
    invariant is_split(@raster, @builder.pieces, @pending, @shape.color_size())

    @builder.add(Piece.of(@pending[..full_size], @shape.color_size()))
    @pending.remove_range(0, full_size)
  }
}

pub fn Gatherer.finish(take self) -> Grid {
  proved require @raster.size == @shape.raster_size()
  claim result.shape == @shape
  claim every given: List<u8> {
    if given == @raster { result.shows(given) }
  }

  var builder = take @builder
  builder.add(Piece.of(@pending, @shape.color_size()))
  builder.finish(@shape)
}
