// Proofs that longer lines never make a spot fall sooner, and never change which spots fall, and
// that nothing falls ahead of the hands.
import ./network { Count, Network, has_causes, is_settled }

// Whether each spot falls just when its hand or the first front reaches it.
pub spec fn is_timing(run: Network, beats: [Count?]) -> Bool {
  has_causes(run, beats) and every link in run.links { is_settled(run.roles, beats, link) }
}

spec fn have_same_joins(one: Network, other: Network) -> Bool {
  one.roles == other.roles
    and one.waits == other.waits
    and one.links.size == other.links.size
    and every i, link in one.links {
      link.from == other.links[i].from and link.to == other.links[i].to
    }
}

pub spec fn is_no_longer(short: Network, long: Network) -> Bool {
  have_same_joins(short, long)
    and every i, link in short.links { link.pieces <= long.links[i].pieces }
}

// With a run as both the short one and the long one, this shows that it has only one timing.
pub proof fn only_delays(short: Network, early: [Count?], long: Network, late: [Count?]) {
  require is_no_longer(short, long) and is_timing(short, early) and is_timing(long, late)
  claim every spot in 0..early.size {
    (early[spot] is none) == (late[spot] is none) and (early[spot] else 0) <= (late[spot] else 0)
  }

  prove every spot in 0..early.size {
    (early[spot] is none) == (late[spot] is none) and (early[spot] else 0) <= (late[spot] else 0)
  } by {
    keeps_up(short, early, long, late, early[spot] else 0)
    keeps_up(long, late, short, early, late[spot] else 0)
  }
}

// Whatever has fallen in one run by some beat falls in the other too, and no later if its lines are
// no longer. That's because it was set off by a hand, or by a spot that had fallen by the beat
// before.
proof fn keeps_up(one: Network, ours: [Count?], other: Network, theirs: [Count?], beat: Int) {
  require have_same_joins(one, other) and is_timing(one, ours) and is_timing(other, theirs)
  require beat >= -1
  claim every spot in 0..ours.size {
    if ours[spot] is some(fell) and fell <= beat {
      theirs[spot] is some(too) and (too <= fell or not is_no_longer(other, one))
    }
  }

  if beat >= 0 { keeps_up(one, ours, other, theirs, beat - 1) }
}

// However the lines run, nothing falls before the first hand has come.
pub proof fn waits_for_a_hand(run: Network, beats: [Count?], beat: Int) {
  require is_timing(run, beats) and beat >= -1
  require every spot, role in run.roles { role != :push or run.waits[spot] > beat }
  claim every fall in beats {
    if fall is some(fell) { fell > beat }
  }

  if beat >= 0 { waits_for_a_hand(run, beats, beat - 1) }
}
