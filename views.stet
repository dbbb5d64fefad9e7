// Slices of an axis, and every nth entry of one.

part of regularaxis

// How many entries apart a view's values are. Use `Stride.of(n)` for a number from outside.
pub type Stride = Int where it >= 1

// Some evenly spaced entries of an axis, with indexes of their own that start at 0. It borrows the
// axis and copies no values, so making one takes constant time.
pub type View { axis: read Axis, first: Size, stride: Stride, pub readonly size: Size }
  claim @size == 0 or @first + (@size - 1) * @stride < @axis.size

// Views the whole axis.
pub fn Axis.view(self) -> View {
  claim never panics
  claim never allocates
  claim Stretch.value never called
  claim result.entries() == @appended

  View { axis: self, first: 0, stride: 1, size: @size }
}

// Views the entries from `start` up to but not including `end`. Returns none unless
// 0 <= start <= end <= size.
pub fn Axis.slice(self, start: Int, end: Int) -> View? {
  claim never panics
  claim never allocates
  claim Stretch.value never called
  claim is_slice(result, @appended, start, end)

  @view().slice(start, end)
}

// Views the entries at 0, n, 2n and so on.
pub fn Axis.every_nth(self, n: Stride) -> View {
  claim never panics
  claim never allocates
  claim Stretch.value never called
  claim is_every_nth(result.entries(), @appended, n)

  @view().every_nth(n)
}

// Copies all the values into a list.
pub fn Axis.values(self) -> List<Int> {
  claim never panics
  claim result == @appended

  @view().values()
}

// A view's methods mean the same as an axis's, and count in the view's own indexes.

pub fn View.slice(self, start: Int, end: Int) -> View? {
  claim never panics
  claim never allocates
  claim Stretch.value never called
  claim is_slice(result, @entries(), start, end)

  if not (0 <= start <= end <= @size) { return none }
  View { ..self, first: if start < end { @axis_index(start) } else { 0 }, size: end - start }
}

pub fn View.every_nth(self, n: Stride) -> View {
  claim never panics
  claim never allocates
  claim Stretch.value never called
  claim is_every_nth(result.entries(), @entries(), n)

  // With at most one entry left, the stride doesn't matter, and multiplying it could overflow.
  if n >= @size { return View { ..self, stride: 1, size: min(@size, 1) } }
  View { ..self, stride: @stride * n, size: @size.ceil_div(n) }
}

pub fn View.get(self, index: Int) -> Int? {
  claim never panics
  claim never allocates
  claim Stretch.value.calls.size <= 1
  claim result == @entries().get(index)

  if 0 <= index < @size { @value(index) } else { none }
}

pub fn View.values(self) -> List<Int> {
  claim never panics
  claim result == @entries()

  List.filled_by(@size, index => @value(index))
}

pub fn View.nearest(self, target: Int) -> Size? {
  claim never panics
  claim never allocates
  claim Stretch.value.calls.size <= 2 + halvings(2 * @axis.limit)
  claim if result is some(index) { is_nearest(@entries(), target, index) } else { @size == 0 }

  if @size == 0 { return none }
  above = @count_below(target)
  if above == 0 { return 0 }
  if above == @size { return above - 1 }
  if i128(target) - @value(above - 1) <= i128(@value(above)) - target { above - 1 } else { above }
}

pub fn View.count_below(self, target: Int) -> Size {
  claim never panics
  claim never allocates
  claim Stretch.value.calls.size <= halvings(2 * @axis.limit)
  claim splits_at(@entries(), target, result)

  @count_before(@axis.count_below(target))
}

// How many of its entries come before this index of the axis.
fn View.count_before(self, axis_index: Size) -> Size {
  past_first = axis_index - @first
  if past_first <= 0 { 0 } else { min(past_first.ceil_div(@stride), @size) }
}

fn View.axis_index(self, index: Size) -> Size { @first + index * @stride }

fn View.value(self, index: Size) -> Int {
  proved require index < @size
  claim never panics
  claim Stretch.value.calls.size <= 1
  claim result == @entries()[index]

  @axis.value(@axis_index(index))
}

// The values that a view stands for.
spec fn View.entries(self) -> [Int] {
  claim result.size == @size
  claim every i in 0..@size {
    0 <= @first + i * @stride < @axis.size and result[i] == @axis.appended[@first + i * @stride]
  }

  range_list(0, @size).map(i => @axis.appended.get(@first + i * @stride) else 0)
}

spec fn is_slice(part: View?, whole: [Int], start: Int, end: Int) -> Bool {
  if 0 <= start <= end <= whole.size {
    part is some(view) and view.entries() == whole[start..end]
  } else {
    part is none
  }
}

spec fn is_every_nth(part: [Int], whole: [Int], n: Int) -> Bool {
  part.size * n >= whole.size
    and every i in 0..part.size { 0 <= i * n < whole.size and part[i] == whole[i * n] }
}
