// Counting symbols is the one way that checking or decoding can panic. No table or stream is ruled
// out by its size, so no proof can bound these counts. But it takes a stream of 2^63 symbols to
// overflow one, or two readings that stay rivals for 2^56.

pub fn too_many_symbols() -> never { panic("there are too many symbols to count") }

pub fn add_lengths(a: Size, b: Size) -> Size {
  claim result == a + b

  Size.of(a + b) else too_many_symbols()
}
