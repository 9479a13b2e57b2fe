// When each spot of a run falls. A spot is a place where lines end, and time is counted in beats. A
// beat is how long one domino takes to topple the next.

pub type Count = Int where 0 <= it

// A joint is one domino that sets off every line that touches it, which makes it a fork or a
// meeting point. A push is a joint that a hand comes to as well. A tower falls, and sets off
// nothing.
pub type Role = push | joint | tower

// A line of dominoes between two spots. A front can run along it in either direction.
pub data Link { from: Size, to: Size, pieces: Count }

// `waits` has the beat at which the hand comes to each spot, if that's a push.
pub data Network { roles: List<Role>, waits: List<Count>, links: List<Link> }
  where waits.size == roles.size
    and links.all(link => link.from < roles.size and link.to < roles.size)

// A run in which every hand comes at the start.
pub fn at_once(roles: [Role], links: [Link]) -> Network {
  Network { roles, waits: List.filled(roles.size, 0), links }
}

// The beat at which a hand comes to a spot, or none if it isn't a push.
pub fn Network.hand_at(self, spot: Size) -> Count? {
  if @roles[spot] == :push { @waits[spot] } else { none }
}

// The beat at which a front leaves a spot, or none if none ever does.
pub fn departure(roles: [Role], beats: [Count?], spot: Size) -> Count? {
  if roles[spot] == :tower { none } else { beats[spot] }
}

// Whether a front from `source` gets across `pieces` dominoes by the time that `target` falls.
spec fn reaches(roles: [Role], beats: [Count?], source: Size, target: Size, pieces: Int) -> Bool {
  departure(roles, beats, source) is some(left)
    and beats[target] is some(fell)
    and left + pieces + 1 <= fell
}

// Whether `target` has fallen by the time that any front from `source` gets there.
spec fn is_down(roles: [Role], beats: [Count?], source: Size, target: Size, pieces: Int) -> Bool {
  if departure(roles, beats, source) is some(left) {
    beats[target] is some(fell) and fell <= left + pieces + 1
  }
}

pub spec fn is_settled(roles: [Role], beats: [Count?], link: Link) -> Bool {
  is_down(roles, beats, link.from, link.to, link.pieces)
    and is_down(roles, beats, link.to, link.from, link.pieces)
}

// Whether a front gets to a spot by the time that it falls.
pub spec fn has_cause(network: Network, beats: [Count?], spot: Size) -> Bool {
  beats.size == network.roles.size and any link in network.links {
    (link.to == spot and reaches(network.roles, beats, link.from, spot, link.pieces))
      or (link.from == spot and reaches(network.roles, beats, link.to, spot, link.pieces))
  }
}

// No push is left standing by its hand, and no spot falls before a hand or a front has reached it.
pub spec fn has_causes(network: Network, beats: [Count?]) -> Bool {
  roles = network.roles
  beats.size == roles.size and every spot in 0..roles.size {
    if roles[spot] == :push {
      beats[spot] is some(fell)
        and fell <= network.waits[spot]
        and (fell == network.waits[spot] or has_cause(network, beats, spot))
    } else {
      beats[spot] is none or has_cause(network, beats, spot)
    }
  }
}

// The beat at which each spot falls, or none for one that stays up.
pub fn Network.beats(self) -> List<Count?> {
  // Together, these say that a spot falls just when its hand or the first front reaches it.
  claim has_causes(self, result)
  claim every link in @links { is_settled(@roles, result, link) }

  var beats: List<Count?> = List.filled_by(@roles.size, spot => @hand_at(spot))
  loop {
    var has_changed = false
    for at, link in @links {
      // A fall is only ever brought forward, so it still comes in time for those that it causes.
      invariant has_causes(self, beats)
      invariant has_changed or every done in @links[..at] { is_settled(@roles, beats, done) }

      if hasten(@roles, edit beats, link.from, link.to, link.pieces) { has_changed = true }
      if hasten(@roles, edit beats, link.to, link.from, link.pieces) { has_changed = true }
    }

    if not has_changed { return beats }
  }
}

// Brings the target's fall forward if a front from the source gets there sooner, and says if so.
fn hasten(
  roles: [Role],
  edit beats: List<Count?>,
  source: Size,
  target: Size,
  pieces: Count,
) -> Bool {
  left = departure(roles, beats, source) else return false
  arrival = left + pieces + 1
  if beats[target] is some(known) and known <= arrival { return false }
  beats[target] = arrival
  true
}

pub fn Network.tower_count(self) -> Int { @roles.count(role => role == :tower) }

// Whether a spot is a tower that falls at this beat.
pub spec fn Network.has_finale(self, spot: Size, beat: Int) -> Bool {
  spot < @roles.size and @roles[spot] == :tower and @beats()[spot] is some(fell) and fell == beat
}

// The beats at which the towers fall, leaving out those that stay up.
pub fn Network.finales(self) -> List<Count> {
  // There's one for each tower that falls, in the order of the spots, and nothing else.
  claim result == tower_beats(@roles, @beats(), @roles.size)
  claim every spot, beat in @beats() {
    if @roles[spot] == :tower and beat is some(fell) { result.has(fell) }
  }

  claim every beat in result {
    any spot in 0..@roles.size { @has_finale(spot, beat) }
  }

  // There are as many as there are towers only if none stays up.
  claim result.size <= @tower_count()
  claim if result.size == @tower_count() {
    every spot, beat in @beats() { @roles[spot] != :tower or beat is not none }
  }

  // A proof that knows the finales can speak of the beats too.
  claim @beats() returns _

  var finales = List<Count>()
  for spot, beat in @beats() {
    invariant finales == tower_beats(@roles, @beats(), spot)
    invariant finales.size <= @roles[..spot].count(role => role == :tower)
    invariant if finales.size == @roles[..spot].count(role => role == :tower) {
      every done in 0..spot { @roles[done] != :tower or @beats()[done] is not none }
    }

    if @roles[spot] == :tower and beat is some(fell) { finales.push(fell) }
  }

  finales
}

// The beat at which the last tower falls, or 0 if none does.
pub fn Network.last_finale(self) -> Count { @finales().max() else 0 }

spec fn tower_beats(roles: [Role], beats: [Count?], spots: Int) -> [Count] {
  range_list(0, min(spots, min(roles.size, beats.size)))
    .filter_map(spot => if roles[spot] == :tower { beats[spot] } else { none })
}

// The beats between the first tower's fall and the last's.
pub fn Network.spread(self) -> Int {
  // No two towers are further apart than this, and some two are just this far apart.
  claim every one in @finales() {
    every other in @finales() { one - other <= result }
  }

  claim if @finales().is_empty() {
    result == 0
  } else {
    any one in @finales() {
      any other in @finales() { one - other == result }
    }
  }

  // A proof that knows the spread can speak of what it was worked out from.
  claim @finales() returns _ and @beats() returns _

  finales = @finales()
  (finales.max() else 0) - (finales.min() else 0)
}

// The tower that falls first, and its beat.
pub fn Network.earliest_tower(self) -> (Size, Count)? {
  var earliest: (Size, Count)? = none
  for spot, beat in @beats() {
    fell = beat else continue
    if @roles[spot] == :tower
        and (earliest is none or earliest is some((_, known)) and fell < known) {
      earliest = (spot, fell)
    }
  }

  earliest
}

// The links that the first front to reach a spot came along, from that spot back to a hand.
pub fn Network.route_to(self, spot: Size) -> List<Size> {
  beats = @beats()
  var route = List<Size>(), here = spot
  while beats[here] != @hand_at(here)
      and @links.find_where(link => link.toppled(@roles, beats) == here) is some(line) {
    route.push(line)
    here = if @links[line].to == here { @links[line].from } else { @links[line].to }
  }

  route
}

// The spot that this link's front topples, unless another front gets there sooner.
pub fn Link.toppled(self, roles: [Role], beats: [Count?]) -> Size? {
  for (source, target) in [(@from, @to), (@to, @from)] {
    if departure(roles, beats, source) is some(left) and beats[target] == left + @pieces + 1 {
      return target
    }
  }

  none
}
