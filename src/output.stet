// The wording of what a command prints when it succeeds.
import axis/axis { Axis, Position }
import journal/journal { Journal }
import journal/whereabouts { Whereabouts }

pub fn print_position(axis: Axis, position: Int) {
  Console.print(
    "position {position} (turn {axis.turn_at(position)}, encoder {axis.reading_at(position)})"
  )
}

pub fn print_pass(log: Journal) {
  pass = log.pass else panic("the journal has a pass")
  progress = "{pass.reached} of {pass.positions.size} bearings reached"
  Console.print("pass {describe_ends(pass.positions)}, {progress}")
}

// main.stet claims that this is only given limits that are sure to be on the disk.
pub fn describe_limits(axis: Axis) -> Text { "{axis.min} to {axis.max}" }

pub fn describe_ends(positions: [Position]) -> Text {
  "from {positions[0]} to {positions[positions.size - 1]}"
}

pub fn describe_whereabouts(latest: Whereabouts) -> Text {
  match latest {
    :standing(at, :homed) => "ends with homing at {at}"
    :standing(at, :completed) => "ends with a leg completed at {at}"
    :standing(at, :recovered) => "ends with a recovery at {at}"
    :on_leg(leg, target) => "ends in a leg from {leg.from} to {leg.to}, of a move to {target}"
  }
}
