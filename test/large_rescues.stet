// Rescues long recordings from many wild stamps, within caps on memory and time. Each check needs
// under a second, and would take minutes if a rescue went over the stretch that's reopened.

import regularaxis { Axis, Step }
import tasks

fn outline(axis: Axis) -> List<(Int, Step?, Int)> {
  axis.stretches().map(each => (Int(each.size()), each.step(), each.largest_correction()))
}

fn rescues_a_steady_recording() -> Bool {
  var axis = Axis(0)
  for k in 0..10_000_000 {
    axis.append(1000 * k)
    if (k + 1) % 10_000 != 0 { continue }

    axis.append(Int.max_value())
    axis.take_back(1)
  }

  outline(axis) == [(10_000_000, Step { numerator: 1000, denominator: 1 }, 0)]
}

fn accepts(edit axis: Axis, value: Int) -> Bool {
  axis.append(value) catch _ { return false }
  true
}

// A wild stamp is only noticed when a value is refused, so that comes before each rescue.
fn rescues_a_jittered_recording() -> Bool {
  var axis = Axis(6), untouched = Axis(6)
  for k in 0..1_000_000 {
    axis.append(1000 * k + k % 7)
    untouched.append(1000 * k + k % 7)
    if (k + 1) % 10 != 0 { continue }

    axis.append(Int.max_value())
    if accepts(edit axis, 0) { return false }
    axis.take_back(1)
  }

  axis.stretches().size == 1 and outline(axis) == outline(untouched)
}

fn main() -> u8 {
  limits = tasks.Limits { cpu: :total(20s), memory: 4 << 20 }
  problem: LogLine = if not tasks.isolated(limits, f: () => rescues_a_steady_recording()) {
    "the steady recording is wrong"
  } else if not tasks.isolated(limits, f: () => rescues_a_jittered_recording()) {
    "the jittered recording is wrong"
  } else {
    return 0
  }

  Log.line(problem)
  1
}
