// The file that gives a pass its bearings, one on each line.
import io
import axis/axis { Axis }

pub const max_bearings = 20_000

// Lines are numbered from 1, and blank ones count.
pub type BadFile =
  | unreadable(reason: Text)
  | not_a_bearing(line_number: Int)
  | too_many(line_number: Int)
  | empty

pub fn load(file: Path, axis: Axis) -> List<Int> fails BadFile {
  claim if succeeds {
    1 <= result.size <= max_bearings and result.all(bearing => axis.is_reading(bearing))
  }

  var input = io.reader(file) catch e { fail BadFile.unreadable("{e}") }
  var bearings = List<Int>(), line_number = 0
  loop {
    next = input.read_until('\n') catch e { fail BadFile.unreadable("{e}") }
    line = next else break
    line_number += 1
    if line.trim().is_empty() { continue }

    bearing = line.trim().to_int() else fail BadFile.not_a_bearing(line_number)
    if not axis.is_reading(bearing) { fail BadFile.not_a_bearing(line_number) }
    if bearings.size == max_bearings { fail BadFile.too_many(line_number) }
    bearings.push(bearing)
  }

  if bearings.is_empty() { fail BadFile.empty }
  bearings
}
