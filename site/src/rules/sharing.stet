// Shares out the floor among the lines, for their detours. This goes by the drawing alone, and a
// line keeps its share even while it's empty, so stretching one line never takes room from another.
//
// attempt.stet has the order in which the lines get their room. This file decides which attempts to
// make, and which one to keep.
import ./attempt { Attempt, Guarantee }
import ./network { Count, Network, at_once }
import ./site { Site }
import ./track { Track }

pub fn share_out(site: Site) -> List<Track> {
  claim result.size == site.tracks.size

  shared(site, _ => false)
}

// The shortcut for a drag. It goes the same way as `share_out`, but stops as soon as each line has
// the room that's wanted.
pub fn share_until(site: Site, wanted: [Count]) -> List<Track> {
  claim result.size == site.tracks.size

  shared(site, attempt => attempt.has_room_for(wanted))
}

// The floor is shared as if no push waited, so that trying a wait or a new trial moves no domino,
// unless it takes another sharing to bring the towers together.
fn shared(site: Site, may_stop: fn(Attempt) -> Bool) -> List<Track> {
  claim result.size == site.tracks.size

  run = site.straight
  var chosen = keeping_guarantees(site, at_once(run.roles, run.links), may_stop)
  if have_different_waits(run) and not may_stop(chosen) and not chosen.can_bring_together(run) {
    by_waits = keeping_guarantees(site, run, may_stop)
    if may_stop(by_waits) or by_waits.can_bring_together(run) { chosen = by_waits }
  }

  List.filled_by(site.tracks.size, line => chosen.track_of(line))
}

fn have_different_waits(run: Network) -> Bool {
  hands = List.filled_by(run.roles.size, spot => run.hand_at(spot)).filter_map(it => it)
  hands.min() != hands.max()
}

// The first attempt that leaves no line short of the room of its bays. Each one that fails makes
// some line's guarantee firmer, and the firmest can't fail, so there are at most two retries for
// each line.
fn keeping_guarantees(site: Site, run: Network, may_stop: fn(Attempt) -> Bool) -> Attempt {
  var guarantees = List.filled(site.tracks.size, Guarantee.after_margins)
  loop {
    var attempt = Attempt(site, run, guarantees)
    while not attempt.is_over() and not may_stop(attempt) { attempt.take_turn() }

    :failed(short) = attempt.stage else return attempt
    for line in short { guarantees[line] = firmer(guarantees[line]) }
  }
}

fn firmer(guarantee: Guarantee) -> Guarantee {
  match guarantee {
    :after_margins => :before_margins
    :before_margins => :in_bays
    :in_bays => panic("a line that keeps its bays has their room from the start")
  }
}
