// A simulated mount, which stands in for the drive and the encoder.
//
// Its true position is kept in a file of its own, so that it outlasts a crash of the controller, as
// a real mount's would. The controller only ever sees it through the single-turn encoder.
import error
import io
import tasks
import axis/axis { Axis, Position }
import axis/slew { Leg }
import ./controller { Drive }

pub const crash_exit_code: u8 = 5

pub data Mount {
  folder: Path,
  axis: Axis,
  forced_reading: Int? = none,  // what the encoder reads, wherever the mount is
  crash_after: Int? = none,     // how many more counts the mount travels before the program dies
}

fn Mount.file(self) -> Path { "{@folder}/simulated-mount" }

fn Mount.position(self) -> Position {
  // There's no file until the mount first moves.
  text = io.read_text(@file()) catch io.Error { reason: :missing, .. } { return 0 }
  number = text.trim().to_int() else fail error.other("simulated-mount doesn't hold a number")
  Position.of(number) else fail out_of_range()
}

fn out_of_range() -> error.Error { error.other("the simulated mount can't turn that far") }

// Turns the mount, and returns its new position. Nothing here knows about the cables.
pub fn Mount.turn_by(self, counts: Int) -> Position {
  sum = @position().checked_add(counts) else fail out_of_range()
  position = Position.of(sum) else fail out_of_range()
  io.save(@file(), "{position}\n")
  position
}

pub Mount is Drive {
  fn read_encoder(self) -> Drive.read_encoder {
    if @forced_reading is some(reading) { return :reads(reading) }
    position = @position() catch e { return :failed("{e}") }
    :reads(@axis.reading_at(position))
  }

  fn send(edit self, leg: Leg) -> Drive.send {
    length = (leg.to - leg.from).abs()
    travel = min(length, @crash_after else length)
    position = @turn_by(travel * (leg.to - leg.from).sign()) catch e { return :failed("{e}") }

    if @crash_after is some(left) {
      if left == travel { crash(position) }
      @crash_after = left - travel
    }

    :stopped
  }
}

// Ends the program on the spot, so the controller gets no chance to journal anything.
fn crash(position: Position) -> never {
  Log.line("axis: simulated crash, with the mount really at {position}")
  tasks.quit(crash_exit_code)
}
