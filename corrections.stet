// A list of small signed numbers, packed into as few bits as the largest of them needs.

// The bits that each number takes. It's a power of two, so that no number straddles two words.
type Width = Int where it is 0 | 2 | 4 | 8 | 16 | 32 | 64

// While every number is 0, the width is 0 too and there are no words.
internal type Corrections {
  internal readonly size: Size = 0,
  // The furthest that any of them is from 0.
  internal readonly largest: Int = 0,
  width: Width = 0,
  words: List<u64> = [],
}
  claim holds(@words, @width, @size), @largest >= 0, fits(@largest, @width)
  claim @width == 0 or not fits(@largest, @width / 2)  // It's no wider than it has to be.
  claim every index in 0..@size { -@largest <= @at(index) <= @largest }
  claim @largest == 0 or any index in 0..@size { @at(index) == @largest or @at(index) == -@largest }

internal fn Corrections.new() -> Corrections {
  claim result.size == 0 and result.largest == 0

  Corrections {}
}

internal fn Corrections.get(self, index: Size) -> Int {
  require index < @size
  claim never panics
  claim result == @at(index)

  read_packed(@words, @width, index)
}

internal fn Corrections.push(edit self, correction: Int) {
  require correction > Int.min_value()
  proved require @size < Size.largest()
  claim never panics
  claim @widenings() >= (old self).widenings()
  claim push_packed.calls.size <= if @widenings() > (old self).widenings() { @size } else { 1 }
  claim @size == old @size + 1 and @at(old @size) == correction
  claim every index in 0..old @size { @at(index) == (old self).at(index) }
  claim @largest == max(old @largest, correction.abs())

  if correction.abs() > @largest {
    @largest = correction.abs()
    width = width_for(@largest)
    if width > @width {
      @words = repacked(@words, @size, @width, width)
      @width = width
    }
  }

  push_packed(edit @words, @width, @size, correction)
  @size += 1
}

table width_for(largest: Int) -> Width {
  0                    => 0
  1                    => 2
  2..=7                => 4
  8..=127              => 8
  128..=0x7fff         => 16
  0x8000..=0x7fff_ffff => 32
  else                 => 64
}

fn repacked(words: [u64], size: Size, width: Width, new_width: Width) -> List<u64> {
  proved require every index in 0..size { fits(packed_at(words, width, index), new_width) }
  proved require holds(words, width, size)
  claim never panics
  claim push_packed.calls.size <= size
  claim holds(result, new_width, size)
  claim every index in 0..size {
    packed_at(result, new_width, index) == packed_at(words, width, index)
  }

  var wider = List<u64>()
  for index in 0..size {
    push_packed(edit wider, new_width, index, read_packed(words, width, index))
  }

  wider
}

fn read_packed(words: [u64], width: Width, index: Size) -> Int {
  proved require index * width < 64 * words.size or width == 0
  claim never panics
  claim result == packed_at(words, width, index)

  if width == 0 { return 0 }
  bit = index * width
  read_field(words[bit / 64], bit % 64, width)
}

// Adds a number after the `size` that the words already hold.
fn push_packed(edit words: List<u64>, width: Width, size: Size, number: Int) {
  proved require holds(words, width, size), fits(number, width)
  claim never panics
  claim holds(words, width, size + 1) and packed_at(words, width, size) == number
  claim every index in 0..size {
    packed_at(words, width, index) == packed_at(old words, width, index)
  }

  if width == 0 { return }
  bit = size * width
  if bit % 64 == 0 { words.push(0) }
  words[bit / 64] = with_field(words[bit / 64], bit % 64, width, number)
}

// A field is in two's complement. Moving it to the top of the word and back extends its sign.
fn read_field(word: u64, shift: Int, width: Int) -> Int {
  require is_field(shift, width)

  Int.wrap(word <<% (64 - width - shift)) >> (64 - width)
}

fn with_field(word: u64, shift: Int, width: Int, number: Int) -> u64 {
  require is_field(shift, width)
  claim if fits(number, width) { read_field(result, shift, width) == number }
  claim every other in 0..=shift - width {
    read_field(result, other, width) == read_field(word, other, width)
  }

  mask = (u64.max_value() >> (64 - width)) <<% shift
  written = (word & ~mask) | ((u64.wrap(number) <<% shift) & mask)
  prove if shift > 0 { written <<% (64 - shift) == word <<% (64 - shift) }
  prove every other in 0..=shift - width {
    read_field(written, other, width) == read_field(word, other, width)
  } by {
    field_is_in_low_bits(written, word, shift, other, width)
  }

  written
}

// Two words that have the same lowest `count` bits have the same fields there.
proof fn field_is_in_low_bits(a: u64, b: u64, count: Int, shift: Int, width: Int) {
  require is_field(shift, width), shift + width <= count <= 64
  require a <<% (64 - count) == b <<% (64 - count)
  claim read_field(a, shift, width) == read_field(b, shift, width)

  prove a <<% (64 - width - shift) == b <<% (64 - width - shift) by bits
}

fn is_field(shift: Int, width: Int) -> Bool { 1 <= width <= 64 and 0 <= shift <= 64 - width }

internal spec fn Corrections.at(self, index: Int) -> Int { packed_at(@words, @width, index) }

// The most times that the numbers can have been repacked.
internal spec fn Corrections.widenings(self) -> Int {
  claim 0 <= result <= 6 and (result == 0) == (@largest == 0)

  match @width {
    0 => 0
    2 => 1
    4 => 2
    8 => 3
    16 => 4
    32 => 5
    else => 6
  }
}

spec fn packed_at(words: [u64], width: Int, index: Int) -> Int {
  bit = index * width
  if not (1 <= width <= 64 and 0 <= bit < 64 * words.size and bit % 64 + width <= 64) { return 0 }
  read_field(words[bit / 64], bit % 64, width)
}

// Whether there are just enough words for this many numbers.
spec fn holds(words: [u64], width: Int, size: Int) -> Bool {
  words.size == (size * width + 63) / 64
}

spec fn fits(number: Int, width: Int) -> Bool {
  match width {
    2 => -1 <= number <= 1
    4 => -7 <= number <= 7
    8 => -127 <= number <= 127
    16 => -0x7fff <= number <= 0x7fff
    32 => -0x7fff_ffff <= number <= 0x7fff_ffff
    64 => true
    else => number == 0
  }
}
