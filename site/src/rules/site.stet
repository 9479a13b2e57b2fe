// What there is to share the floor among, and what's on it already. Lengths are in gaps.
import ./finding_bays
import ./floor { Floor }
import ./ground { Ground }
import ./loops { Tower }
import ./network { Count, Network }
import ./plan { tower_radius }
import ./track { Track }
import ./winding { Towers }

// Each line has a track with its bays, and is guaranteed the room that those hold. `ground` has all
// else that's on the floor.
pub data Site {
  tracks: List<Track>,
  bay_rooms: List<Count>,
  towers: List<Towers>,
  ground: Ground,
  straight: Network,
}

// There's a bare track for each of the run's links.
pub fn Site.new(floor: Floor, take tracks: List<Track>, straight: Network) -> Site {
  finding_bays.add_to(edit tracks, floor)
  towers = straight.links.map(link => Towers {
    head: tower_at(floor, link.from),
    tail: tower_at(floor, link.to),
  })

  bay_rooms = tracks.map(it => it.room())
  Site { tracks, bay_rooms, towers, ground: ground.of(floor), straight }
}

fn tower_at(floor: Floor, spot: Size) -> Tower? {
  if floor.spots[spot].role != :tower { return none }
  Tower { spot, center: floor.middle_of(floor.spots[spot]), radius: tower_radius / floor.gap }
}
