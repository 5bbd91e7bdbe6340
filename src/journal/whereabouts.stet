// What the journal knows of where the mount is, while the position is known.
pub module

import axis/axis { Axis, Position }
import axis/slew { Leg }

pub type Whereabouts =
  | standing(at: Position, how: Sighting)
  | on_leg(leg: Leg, target: Position)  // the leg was started, and isn't known to be finished

// How the journal learned where the mount stands.
pub type Sighting = homed | completed | recovered

// Returns where the mount should be.
pub fn Whereabouts.expected(self) -> Position {
  claim if self is :standing(at, _) { result == at }
  claim if self is :on_leg(leg, _) { -1 <= 2 * result - (leg.from + leg.to) <= 1 }

  match self {
    :standing(at, _) => at
    :on_leg(leg, _) => leg.middle()
  }
}

// Whether the axis's tolerance, if it has one, lets the mount be found at `position`.
pub fn Whereabouts.tolerates(self, axis: Axis, position: Position) -> Bool {
  claim result
    == if axis.tolerance is some(counts) { is_within(self, counts, position) } else { true }

  tolerance = axis.tolerance else return true
  match self {
    :standing(at, _) => (position - at).abs() <= tolerance
    :on_leg(leg, _) => leg.distance_to(position) <= tolerance
  }
}

// Whether `position` is at most `counts` from where `latest` has the mount, or from its leg.
pub spec fn is_within(latest: Whereabouts?, counts: Int, position: Int) -> Bool {
  latest is some(known) and match known {
    :standing(at, _) => at - counts <= position <= at + counts
    :on_leg(leg, _) => min(leg.from, leg.to) - counts <= position <= max(leg.from, leg.to) + counts
  }
}

// Whether `latest` has the mount standing at `position`, with no leg open.
pub spec fn says_at(latest: Whereabouts?, position: Int) -> Bool {
  latest is some(:standing(at, _)) and at == position
}

// Whether a crash can leave the mount at `position` while the journal says `latest`, provided that
// only the drive has turned it.
pub spec fn covers(latest: Whereabouts?, axis: Axis, position: Int) -> Bool {
  latest is some(known) and match known {
    :standing(at, _) => position == at and axis.min <= at <= axis.max
    :on_leg(leg, _) => leg.is_safe(axis) and leg.passes(position)
  }
}
