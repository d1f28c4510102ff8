// How far Undo and Redo may go. They put back a whole earlier home, and so rewrite what its soup
// has been through. That's right for a slip of the finger, but not for what has really happened.
import ./home { Home }
import ./instant { Minute }
import ./spoilage { is_spoiled }

pub const undo_minutes = 10

// The home as some change left it.
pub data Version { home: Home, made_at: Minute }

// Whether the two agree on all that decides which soup is past the limits.
pub fn has_same_soup(a: Home, b: Home) -> Bool {
  a.kitchen == b.kitchen and a.cuts == b.cuts and a.limits == b.limits
}

// Each container is still there, and if it was past the limits, it still is.
spec fn revives_nothing(before: Home, after: Home, now: Minute) -> Bool {
  every number, tub in before.kitchen.tubs {
    after.kitchen.tubs.get(number) is some(same)
      and if is_spoiled(tub, before.limits, before.cuts, now, now) {
        is_spoiled(same, after.limits, after.cuts, now, now)
      }
  }
}

// Whether Undo or Redo may go between two versions that are one change apart.
pub fn may_swap(shown: Version, wanted: Version, now: Minute) -> Bool {
  // The change made the later of the two.
  spec is_recent = now - shown.made_at <= 10 or now - wanted.made_at <= 10
  claim result == (is_recent or has_same_soup(shown.home, wanted.home))
  claim if result and not is_recent { revives_nothing(shown.home, wanted.home, now) }

  now - max(shown.made_at, wanted.made_at) <= undo_minutes or has_same_soup(shown.home, wanted.home)
}
