// A palette number is kept in the narrowest of u8, u16 and u32 that the palette allows, since the
// coder's speed depends on how much of what it has learned fits in the cache.

pub type Width = bits8 | bits16 | bits32

pub table width_for(color_count: Size) -> Width {
  0..=256     => :bits8
  257..=65536 => :bits16
  else        => :bits32
}

pub trait Unsigned: Addable {
  const bits: Int

  widened(self) -> u32
  narrowed(number: u32) -> Self
}

pub u8 is Unsigned {
  bits = 8

  inline fn widened(self) -> u32 { self }
  inline fn narrowed(number: u32) -> u8 { u8(number) }
}

pub u16 is Unsigned {
  bits = 16

  inline fn widened(self) -> u32 { self }
  inline fn narrowed(number: u32) -> u16 { u16(number) }
}

pub u32 is Unsigned {
  bits = 32

  inline fn widened(self) -> u32 { self }
  inline fn narrowed(number: u32) -> u32 { number }
}
