// The types that the search can count levels in. It's fastest in the narrowest that a grid fits.

pub trait Level: Addable + Ordered {
  // The type's largest value, which stands for no level at all.
  const missing: Self
  from_int(number: Int) -> Self
  int(self) -> Int

  // These two stop at the ends of the type's range.
  plus(self, other: Self) -> Self
  minus(self, other: Self) -> Self
}

// Whether each floor of a grid with this many levels is less than `missing`.
pub fn fits<L: Level>(levels: Int) -> Bool { levels < L.missing.int() }

pub u8 is Level {
  missing = u8.max_value()
  inline fn from_int(number: Int) -> u8 { u8(number) }
  inline fn int(self) -> Int { self }
  inline fn plus(self, other: u8) -> u8 { @saturating_add(other) }
  inline fn minus(self, other: u8) -> u8 { @saturating_sub(other) }
}

pub u16 is Level {
  missing = u16.max_value()
  inline fn from_int(number: Int) -> u16 { u16(number) }
  inline fn int(self) -> Int { self }
  inline fn plus(self, other: u16) -> u16 { @saturating_add(other) }
  inline fn minus(self, other: u16) -> u16 { @saturating_sub(other) }
}

pub u32 is Level {
  missing = u32.max_value()
  inline fn from_int(number: Int) -> u32 { u32(number) }
  inline fn int(self) -> Int { self }
  inline fn plus(self, other: u32) -> u32 { @saturating_add(other) }
  inline fn minus(self, other: u32) -> u32 { @saturating_sub(other) }
}
