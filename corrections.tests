fn packed(numbers: [Int]) -> Corrections {
  var corrections = Corrections.new()
  for number in numbers { corrections.push(number) }
  corrections
}

fn Corrections.list(self) -> List<Int> { List.filled_by(@size, index => @get(index)) }

type Correction = Int where it > Int.min_value()

test "corrections read back as they were pushed" (numbers: List<Correction>) {
  plain = numbers.map(number => Int(number))
  corrections = packed(plain)
  expect corrections.list() == plain
  expect corrections.largest == (plain.map(number => number.abs()).max() else 0)
}

test "the numbers on both sides of each width's limit read back, across many words" {
  largest = each(1, 2, 7, 8, 127, 128, 0x7fff, 0x8000, 0x7fff_ffff, 0x8000_0000, Int.max_value())
  numbers =
    List.filled(70, 0) + List.filled(70, -1) + List.filled_by(70, i => (i % 3 - 1) * largest)
  expect packed(numbers).list() == numbers
}

test "zeros take no room, and small numbers take a few bits" {
  expect packed(List.filled(640, 0)).words.size == 0
  expect packed(List.filled(640, -1)).words.size == 20
  expect packed(List.filled(640, 7)).words.size == 40
  expect packed(List.filled(640, -127)).words.size == 80
}
