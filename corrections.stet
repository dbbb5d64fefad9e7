// A list of small signed numbers, packed into as few bits as the largest of them needs.

// The bits that each number takes. It's a power of two, so that no number straddles two words.
type Width = Int where it is 0 | 2 | 4 | 8 | 16 | 32 | 64

// While every number is 0, the width is 0 too and there are no words.
internal type Corrections {
  internal readonly size: Size = 0,
  // The furthest that any of them is from 0.
  internal readonly largest: Int = 0,
  width: Width = 0,
  words: List<u64> = [],
}

internal fn Corrections.new() -> Corrections { Corrections {} }

internal fn Corrections.get(self, index: Size) -> Int {
  require index < @size

  read_packed(@words, @width, index)
}

internal fn Corrections.push(edit self, correction: Int) {
  require correction > Int.min_value()

  if correction.abs() > @largest {
    @largest = correction.abs()
    width = width_for(@largest)
    if width > @width {
      @words = repacked(@words, @size, @width, width)
      @width = width
    }
  }

  push_packed(edit @words, @width, @size, correction)
  @size += 1
}

table width_for(largest: Int) -> Width {
  0                    => 0
  1                    => 2
  2..=7                => 4
  8..=127              => 8
  128..=0x7fff         => 16
  0x8000..=0x7fff_ffff => 32
  else                 => 64
}

fn repacked(words: [u64], size: Size, width: Width, new_width: Width) -> List<u64> {
  var wider = List<u64>()
  for index in 0..size {
    push_packed(edit wider, new_width, index, read_packed(words, width, index))
  }

  wider
}

fn read_packed(words: [u64], width: Width, index: Size) -> Int {
  if width == 0 { return 0 }
  bit = index * width
  read_field(words[bit / 64], bit % 64, width)
}

// Adds a number after the `size` that the words already hold.
fn push_packed(edit words: List<u64>, width: Width, size: Size, number: Int) {
  if width == 0 { return }
  bit = size * width
  if bit % 64 == 0 { words.push(0) }
  words[bit / 64] = with_field(words[bit / 64], bit % 64, width, number)
}

// A field is in two's complement. Moving it to the top of the word and back extends its sign.
fn read_field(word: u64, shift: Int, width: Int) -> Int {
  Int.wrap(word <<% (64 - width - shift)) >> (64 - width)
}

fn with_field(word: u64, shift: Int, width: Int, number: Int) -> u64 {
  mask = (u64.max_value() >> (64 - width)) <<% shift
  (word & ~mask) | ((u64.wrap(number) <<% shift) & mask)
}
