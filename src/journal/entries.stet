// The entries of a journal, and what each one does to the limits, the position and the pass.
pub module

import bytes { Bytes }
import axis/axis { Axis, Limits, Position }
import axis/pass { Pass, advances }
import axis/slew { Leg }
import ./whereabouts { Whereabouts, says_at }

// Each entry that's about the position says all that's known of it, so only the latest of them is
// needed to recover.
pub type Entry =
  | configured(axis: Axis)               // always the first entry, and only the first
  | dropped(count: Size)                 // a checkpoint cut this many entries out here
  | homed(at: Position)                  // an operator has said where the mount is
  | started(leg: Leg, target: Position)  // this leg is about to be sent to the drive
  | completed(at: Position)              // the encoder shows that the leg is finished
  | recovered(at: Position)              // the mount was found here, and not by finishing a leg
  | lost                                 // the position is unknown until the mount is homed
  | pass_started(pass: Pass)             // this pass takes the place of any other
  | pass_dropped                         // the pass was given up for another move
  | limits_set(limits: Limits)           // these limits take the place of the axis's

pub Entry is Bytes { is_saved = true }

claim every entry: Entry { bytes.try_decode<Entry>(bytes.encode(entry)) == entry }

pub fn Entry.is_about_position(self) -> Bool {
  self is not :pass_started(_) | :pass_dropped | :limits_set(_)
}

// Returns what this entry makes of `axis`.
pub fn Entry.axis_after(self, axis: Axis) -> Axis {
  claim result.counts_per_turn == axis.counts_per_turn and result.tolerance == axis.tolerance
  claim if self is :limits_set(limits) {
    result.min == limits.min and result.max == limits.max
  } else {
    result == axis
  }

  if self is :limits_set(limits) { axis.with_limits(limits) } else { axis }
}

// Returns where this entry has the mount, or none if it gives no position.
pub fn Entry.whereabouts(self) -> Whereabouts? {
  claim (result is none)
    == (self is :configured(_) | :dropped(_) | :lost or not @is_about_position())
  claim if self is :homed(at) | :completed(at) | :recovered(at) { says_at(result, at) }
  claim if self is :started(leg, target) { result == :on_leg(leg, target) }

  // Nothing is left out, so a checkpoint can write the same entry again.
  claim if result is not none { Entry.saying(result) == self }

  match self {
    :homed(at) => :standing(at, :homed)
    :started(leg, target) => :on_leg(leg, target)
    :completed(at) => :standing(at, :completed)
    :recovered(at) => :standing(at, :recovered)
    :configured(_) | :dropped(_) | :lost | :pass_started(_) | :pass_dropped | :limits_set(_) => none
  }
}

// Returns the entry that gives a journal these whereabouts, or takes them away.
internal fn Entry.saying(latest: Whereabouts?) -> Entry {
  claim if latest is none { result is :lost }

  known = latest else return :lost
  match known {
    :standing(at, :homed) => :homed(at)
    :standing(at, :completed) => :completed(at)
    :standing(at, :recovered) => :recovered(at)
    :on_leg(leg, target) => :started(leg, target)
  }
}

// The whereabouts that a journal has once this entry follows `previous`.
pub spec fn Entry.latest_after(self, previous: Whereabouts?) -> Whereabouts? {
  if @is_about_position() { @whereabouts() } else { previous }
}

// Whether this entry may be appended when the journal has `previous`, and `current` is the pass.
pub spec fn Entry.may_follow(self, previous: Whereabouts?, axis: Axis, current: Pass?) -> Bool {
  match self {
    :configured(_) | :dropped(_) => false
    :homed(at) => previous is none and axis.min <= at <= axis.max
    :started(leg, _) => says_at(previous, leg.from) and leg.is_safe(axis)
    :completed(at) => previous is some(:on_leg(leg, _)) and at == leg.to
    :recovered(at) =>
      previous is some(known) and axis.min <= at <= axis.max and known.tolerates(axis, at)
    :lost => true
    :pass_started(pass) => previous is some(:standing(_, _)) and pass.fits(axis)
    :pass_dropped => previous is some(:standing(_, _))
    :limits_set(limits) => match previous {
      some(:standing(at, _)) => limits.min <= at <= limits.max
        and if current is some(pass) { pass.fits(axis.with_limits(limits)) }
      some(:on_leg(_, _)) => false
      none => true
    }
  }
}

// Whether this entry turns the pass `earlier` into `later`, if the journal had `previous`.
pub spec fn Entry.turns_pass(self, previous: Whereabouts?, earlier: Pass?, later: Pass?) -> Bool {
  match self {
    :pass_started(pass) => carries_pass(previous, pass, later)
    :pass_dropped => later is none
    :limits_set(_) => later == earlier
    else => carries_pass(@whereabouts(), earlier, later)
  }
}

// Whether the pass `earlier` becomes `later` in a journal that has `latest`.
pub spec fn carries_pass(latest: Whereabouts?, earlier: Pass?, later: Pass?) -> Bool {
  match latest {
    some(:standing(at, _)) => advances(earlier, at, later)
    some(:on_leg(_, _)) => later == earlier
    none => later is none
  }
}

// Whether any pass has only bearings inside the limits left, has a known position to go on from,
// and has counted the bearing that the mount is standing on.
pub spec fn is_in_step(axis: Axis, latest: Whereabouts?, current: Pass?) -> Bool {
  opaque
  if current is some(pass) {
    axis.allows_from(pass.reached, pass.positions)
      and latest is some(known)
      and if known is :standing(at, _) { not pass.is_next(at) }
  }
}

// Brings the whereabouts and the pass up to date with `entry`, as it's appended or replayed.
//
// A pass's progress has no entries of its own, so no crash can come between finding the mount on a
// bearing and counting that bearing, or between losing the position and dropping the pass.
internal fn apply(entry: Entry, edit latest: Whereabouts?, edit current: Pass?) {
  claim latest == entry.latest_after(old latest)
  claim entry.turns_pass(old latest, old current, current)

  match entry {
    :pass_started(pass) => current = pass
    :pass_dropped => current = none
    :limits_set(_) => return
    else => latest = entry.whereabouts()
  }

  match latest {
    some(:standing(at, _)) => if edit current is some(pass) { pass.reach(at) }
    some(:on_leg(_, _)) => {}
    none => current = none
  }
}

// Whether a log can have this entry after those that have given it `known`, or no axis yet, and
// the pass `current`.
internal fn Entry.is_in_place(self, known: Axis?, current: Pass?) -> Bool {
  claim if self is not :pass_started(_) | :limits_set(_) {
    result == ((self is :configured(_)) == (known is none))
  }

  match self {
    :configured(_) => known is none
    :pass_started(pass) => known is some(axis) and pass.fits(axis)
    :limits_set(limits) =>
      known is some(axis) and (current?.fits(axis.with_limits(limits)) else true)
    else => known is not none
  }
}
