// Reads parts of a file by position, holding only a piece of it in memory.
import io

// What's wrong with a picture's structure.
pub table Damage | message: Str {
  unknown_format | "not a JPEG, PNG or TIFF inside"
  cut_short      | "cut short"
  malformed      | "damaged"
}

// A position or a size that's beyond the end of any file. What damage that shows depends on the
// format.
pub data HugeNumber {}

pub type ByteOrder = big | little

pub type Window {
  file: read io.File,
  pub readonly size: Size,
  piece_size: Size,
  start: Int = 0,
  piece: List<u8> = [],
}

pub fn Window.new(file: io.File, piece_size: Size = 1 << 16) -> Window {
  Window { file, size: file.size(), piece_size }
}

// Fails unless the file has `count` bytes at `at`.
pub fn Window.check_range(self, at: Int, count: Size) {
  if at < 0 or at > @size - count { fail Damage.cut_short }
}

// Returns the bytes from `at` on that are at hand, and at least `count` of them.
pub fn Window.at_least(edit self, at: Int, count: Size) -> edit [u8] fails Damage | io.Error {
  @check_range(at, count)
  if at < @start or at + count > @start + @piece.size {
    wanted = min(max(count, @piece_size), @size - at)
    @piece = @file.read_exact(at, wanted) else fail @file.error(:changed)
    @start = at
  }

  @piece[at - @start..]
}

pub fn Window.byte(edit self, at: Int) -> u8 { @at_least(at, 1)[0] }

// Reads an unsigned number of `width` bytes. None that a picture needs is too large for a Size.
pub fn Window.number(edit self, at: Int, width: Size, order: ByteOrder = :big) -> Size {
  require width <= 8

  bytes = @at_least(at, width)
  var number: u64 = 0
  for index in 0..width {
    number = number * 256 + bytes[if order is :big { index } else { width - 1 - index }]
  }

  Size.of(number) else fail HugeNumber {}
}

pub fn Window.starts_with(edit self, signature: [u8]) -> Bool {
  signature.size <= @size and @at_least(0, signature.size).starts_with(signature)
}

pub fn Window.ends_with(edit self, mark: [u8]) -> Bool {
  mark.size <= @size and @at_least(@size - mark.size, mark.size).starts_with(mark)
}
