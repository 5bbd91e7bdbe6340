// The mount's controller, which is the only code that talks to both the journal and the drive.
// It keeps no position of its own. Each action works that out from the journal and the encoder.
import axis/axis { Axis, Position }
import axis/slew
import journal/journal { Entry, Journal }

pub port Drive {
  // Returns the angle within one turn.
  read_encoder() readonly within 5s -> reads(Int) | failed(Text)
}

// The reasons that the mount can't move until it's homed.
pub type NeedsHoming =
  | not_homed
  // `is_journaled` is false if the disk failed, so that a restart may not remember this.
  | disagreement(expected: Position, reading: Int, is_journaled: Bool)

pub type DriveFault = failed(Text) | no_answer | impossible_reading(Int)
pub data WrongHome { position: Int, reading: Int }

fn read_encoder(axis: Axis) -> Int {
  claim if succeeds {
    axis.is_reading(result) and last Drive.read_encoder returned :reads(result)
  }

  match Drive.read_encoder() {
    :reads(reading) if axis.is_reading(reading) => reading
    :reads(reading) => fail DriveFault.impossible_reading(reading)
    :failed(reason) => fail DriveFault.failed(reason)
    :timed_out | :canceled | :malformed | :cut_short(_) => fail DriveFault.no_answer
  }
}

// Returns the mount's position, and journals it if it's news, so that small drifts don't add up.
pub fn recover(edit journal: Journal) -> Position {
  claim journal.axis == old journal.axis
  claim if succeeds {
    (old journal.latest).expected() is some(expected)
      and last Drive.read_encoder returned :reads(reading)
      and journal.axis.agrees(result, expected, reading)
  }

  claim if succeeds { journal.latest.expected() == result }

  // Only homing can make a lost position known again.
  claim if (old journal.latest).expected() is none {
    fails and journal.latest == old journal.latest
  }

  claim if fails NeedsHoming.disagreement(_, _, true) { journal.latest is :lost }

  expected = journal.latest.expected() else fail NeedsHoming.not_homed
  reading = read_encoder(journal.axis)
  position = journal.axis.unwrap(expected, reading) else {
    journal.append(:lost) catch _ { fail NeedsHoming.disagreement(expected, reading, false) }
    fail NeedsHoming.disagreement(expected, reading, true)
  }

  if entry_for(position, journal.latest) is some(entry) { journal.append(entry) }
  position
}

// Returns the entry that records finding the mount at `position`, or none if `latest` says so.
fn entry_for(position: Position, latest: Entry) -> Entry? {
  if latest is :started(leg, _) {
    return if position == leg.to { :completed(position) } else { :recovered(position) }
  }

  if latest.expected() == position { none } else { :recovered(position) }
}

// Takes an operator's word for the whole turns, if the limits and the encoder allow `position`.
pub fn home(edit journal: Journal, position: Int) {
  claim if succeeds {
    journal.latest.expected() == position
      and journal.axis.allows(position)
      and last Drive.read_encoder returned :reads(reading)
      and journal.axis.reading_at(position) == reading
  }

  if not journal.axis.allows(position) { fail slew.OutsideLimits.target(position) }
  reading = read_encoder(journal.axis)
  if journal.axis.reading_at(position) != reading { fail WrongHome { position, reading } }

  // The log drops a damaged last record. That mustn't bring back a turn that was just corrected.
  if journal.latest.expected() is not none { journal.append(:lost) }
  journal.append(:homed(position))
}
