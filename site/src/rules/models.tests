// Small generated networks, and a slow model of a run that topples one domino at a time.
import ./network { Count, Link, Network, Role, at_once }

pub type SmallSpot = Int where 0 <= it <= 5
pub type SmallCount = Int where 0 <= it <= 9
pub data SmallLink { from: SmallSpot, to: SmallSpot, pieces: SmallCount }

// Spot 0 is a push and the last two are towers, so that most networks have something to time.
pub fn small_network(roles: [Role; 3], links: [SmallLink]) -> Network {
  at_once([:push, roles[0], roles[1], roles[2], :tower, :tower], links.map(link => Link {
    from: link.from,
    to: link.to,
    pieces: link.pieces,
  }))
}

// The same, with a wait for each push.
pub fn waiting_network(roles: [Role; 3], waits: [SmallCount; 4], links: [SmallLink]) -> Network {
  Network { ..small_network(roles, links), waits: waits.map(it => Count(it * 2)) + [0, 0] }
}

pub fn link(from: Size, to: Size, pieces: Count) -> Link { Link { from, to, pieces } }

// The beat at which each domino falls. The spots come first, and then each link's pieces in order.
pub fn topple_one_by_one(network: Network) -> List<Count?> {
  var beats: List<Count?> = List.filled(network.roles.size, none)
  var neighbors = List<(Int, Int)>()
  for each in network.links {
    var previous: Int = each.from
    for _ in 0..each.pieces {
      neighbors.push((previous, beats.size))
      previous = beats.size
      beats.push(none)
    }

    neighbors.push((previous, each.to))
  }

  var beat = 0
  while beats.has(some(beat)) or network.waits.any(wait => wait >= beat) {
    for spot, role in network.roles {
      if role == :push and network.waits[spot] == beat and beats[spot] is none {
        beats[spot] = beat
      }
    }

    for (one, other) in neighbors {
      for (source, target) in [(one, other), (other, one)] {
        is_tower = network.roles.get(source) == some(Role.tower)
        if beats[source] == beat and not is_tower and beats[target] is none {
          beats[target] = beat + 1
        }
      }
    }

    beat += 1
  }

  beats
}
