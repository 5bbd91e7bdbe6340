// Journals that the position is lost, so that the mount needs homing and has no pass.
//
// A command may only say that it has recorded a loss once it has written an entry of its own, since
// what it replayed may not be on the disk. So the first write has to succeed, and a copy doesn't.
import journal/journal { Journal }
import ./controller { Drive }

// Writes the entry, or fails.
pub fn record(edit journal: Journal) { journal.append(:lost) }

// Follows an entry that `record` has written. The log drops a damaged last record, and this keeps
// that from undoing the loss. If the disk refuses the copy, the loss is still journaled.
pub fn add_second_copy(edit journal: Journal) {
  proved require not journal.may_hold_position()

  record(edit journal) catch _ {}
}

// Writes the entry and its second copy. It only fails if the disk refuses the first.
pub fn give_up_position(edit journal: Journal) {
  claim never uses Drive
  claim before Journal.append(_, entry) { entry is :lost }
  claim if succeeds {
    Journal.append returned _ and journal.latest is none and journal.pass is none
  }

  record(edit journal)
  add_second_copy(edit journal)
}

// Brings the log into line with a journal whose position is unknown, or fails. A log that has lost
// its count still holds its last position, which would come back along with a count.
pub fn record_if_unwritten(edit journal: Journal) {
  proved require journal.latest is none

  if journal.may_hold_position() { record(edit journal) }
}
