// Cuts a log back to the few records that replay to the same state.
import bytes
import axis/axis { Axis }
import axis/pass { Pass }
import ./entries { Entry }
import ./whereabouts { Whereabouts }

// Gives `put` the records that take the place of a log of `count` entries.
internal fn write_checkpoint(
  axis: Axis,
  count: Size,
  latest: Whereabouts?,
  current: Pass?,
  put: fn([u8]),
) {
  spec kept = if current is some(pass) and not pass.is_finished() { 2 } else { 1 }
  claim put_record.calls.size == 2 + kept
  claim before put_record(record) {
    match put_record.calls.size {
      0 => record == bytes.encode(Entry.configured(axis))
      1 => record == bytes.encode(Entry.dropped(count - kept))
      2 => record == bytes.encode(Entry.saying(latest))
      else => current is some(pass) and record == bytes.encode(Entry.pass_started(pass))
    }
  }

  var entries: List<Entry> = [Entry.saying(latest)]
  if current is some(pass) and not pass.is_finished() { entries.push(:pass_started(pass)) }

  put_record(bytes.encode(Entry.configured(axis)), put)
  put_record(bytes.encode(Entry.dropped(count - entries.size)), put)
  for entry in entries { put_record(bytes.encode(entry), put) }
}

// This is here because a claim can't name the calls of a parameter.
fn put_record(record: [u8], put: fn([u8])) { put(record) }
