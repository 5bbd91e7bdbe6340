// Works out a journal's state from the records of its log.
import bytes
import axis/axis { Axis }
import axis/pass { Pass }
import ./entries { Entry, apply, is_in_step }
import ./whereabouts { Whereabouts }

// What the records of a log have said so far.
internal type Replay {
  internal readonly axis: Axis? = none,
  internal readonly latest: Whereabouts? = none,
  internal readonly pass: Pass? = none,
  internal readonly count: Size = 0,
}
  claim if @axis is some(axis) {
    is_in_step(axis, @latest, @pass)
  } else {
    @pass is none and @count == 0
  }

internal fn Replay.new() -> Replay { Replay {} }

internal fn Replay.into_position_and_pass(take self) -> (Whereabouts?, Pass?) { (@latest, @pass) }

// Returns false for a record that this program wouldn't have written here.
internal fn Replay.add(edit self, record: [u8]) -> Bool {
  claim result
    == (bytes.try_decode<Entry>(record) is some(entry) and entry.is_in_place(old @axis, old @pass))
  claim if result {
    bytes.try_decode<Entry>(record) is some(entry)
      and @latest == entry.latest_after(old @latest)
      and entry.turns_pass(old @latest, old @pass, @pass)
      and @axis
        == if entry is :configured(axis) {
          axis
        } else {
          (old @axis).map(axis => entry.axis_after(axis))
        }
  } else {
    self == old self
  }

  entry = bytes.try_decode<Entry>(record) else return false
  if not entry.is_in_place(@axis, @pass) { return false }
  match entry {
    :configured(axis) => @axis = axis
    :dropped(count) => @count += count
    else => @count += 1
  }

  if @axis is some(axis) { @axis = entry.axis_after(axis) }
  apply(entry, edit @latest, edit @pass)
  true
}
