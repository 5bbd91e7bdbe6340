// The file that counts a journal's entries.
//
// A log that has lost its end looks like a shorter one, whose last entry may be whole turns out. So
// this file keeps count of the entries, and a log that has fewer is damaged.
import error
import io

const file_name = "journal.count"

// The name goes in as data, so that a save doesn't follow a link that has taken the file's place.
fn path_in(folder: Path) -> Path { "{folder}/{file_name}" }

internal fn save_count(folder: Path, count: Size) {
  io.save(path_in(folder), "{count}\n") catch e { fail e.error() }
}

// Returns none if the count was lost, or the journal is from before there were counts.
internal fn read_count(folder: Path) -> Int? {
  saved = io.read(path_in(folder)) catch io.Error { reason: :missing | :not_folder, .. } {
    return none
  }

  count = saved.trim().parse_digits(10) else fail damaged("the count of entries isn't a number")
  count
}

// A crash between an entry and its count leaves the log ahead, which is fine.
internal fn is_short(in_log: Size, counted: Int?) -> Bool { in_log < (counted else 0) }

internal fn lost_entries() -> error.Error { damaged("the log has lost entries that were counted") }

fn damaged(take reason: error.Sentence) -> error.Error {
  error.new_with_cause(500, reason, :damaged)
}
