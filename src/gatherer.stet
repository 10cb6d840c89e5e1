// Numbers a raster that comes in spans of any size, and holds little more than a piece of it.
import ./grid { Grid, GridBuilder }
import ./picture { Shape }
import ./piece { Piece, piece_size }

pub type Gatherer { shape: Shape, builder: GridBuilder, pending: List<u8> = [] }

pub fn Gatherer.new(shape: Shape) -> Gatherer { Gatherer { shape, builder: GridBuilder.new() } }

pub fn Gatherer.add(edit self, span: [u8]) {
  full_size = piece_size * @shape.color_size()
  @pending.extend(span)
  while @pending.size > full_size {
    @builder.add(Piece.of(@pending[..full_size], @shape.color_size()))
    @pending.remove_range(0, full_size)
  }
}

// The spans have to add up to the shape's raster.
pub fn Gatherer.finish(take self) -> Grid {
  var builder = take @builder
  builder.add(Piece.of(@pending, @shape.color_size()))
  builder.finish(@shape)
}
