// Rows of numbers, with one lane for each date in a batch. In a `simd fn`, they're vectors.
//
// A vector holds twice as many 16-bit numbers as 32-bit ones, and divides them far more quickly. So
// the methods do most of their work in 16 bits. Making a row for each change of width keeps the
// compiler on its widest vectors.
must not panic

pub const batch_size = 64

inline fn row_of<T: Plain + Equal>(filler: T, item: fn(Int) -> T) -> [T; batch_size] {
  claim every k in 0..batch_size { result[k] == item(k) }

  var row = [filler; batch_size]
  for k in 0..batch_size { row[k] = item(k) }
  row
}

// A row of any type, for code that isn't timed. It works out the first item twice, which would add
// to a method's machine code. So the methods use the four below, which start from zeros.
pub inline fn batch_of<T: Plain + Equal>(item: fn(Int) -> T) -> [T; batch_size] {
  claim every k in 0..batch_size { result[k] == item(k) }

  row_of(item(0), item)
}

pub inline fn u8s(item: fn(Int) -> u8) -> [u8; batch_size] { row_of(0, item) }

pub inline fn u16s(item: fn(Int) -> u16) -> [u16; batch_size] { row_of(0, item) }

pub inline fn u32s(item: fn(Int) -> u32) -> [u32; batch_size] { row_of(0, item) }

pub inline fn i32s(item: fn(Int) -> i32) -> [i32; batch_size] { row_of(0, item) }

// A difference that's known to be small can be worked out from the low halves of its two sides, by
// arithmetic that wraps.
pub inline fn low_halves(row: [u32; batch_size]) -> [u16; batch_size] {
  u16s(k => u16.wrap(row[k]))
}

pub inline fn high_half(a: u16, b: u16) -> u16 { u16((u32(a) * u32(b)) >> 16) }

pub inline fn largest(row: [u32; batch_size]) -> u32 {
  claim every k in 0..batch_size { row[k] <= result }

  var most: u32 = 0
  for k in 0..batch_size { most = max(most, row[k]) }
  most
}
