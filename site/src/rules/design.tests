import ./models { SmallCount, SmallLink, link, topple_one_by_one, waiting_network }
import ./network { at_once }

fn forked(box: Count) -> Design {
  Design {
    straight: at_once(
      [:push, :joint, :tower, :tower],
      [link(0, 1, 10), link(1, 2, 5), link(1, 3, 20)],
    ),
    detours: [0, 7, 0],
    rooms: [4, 30, 0],
    tower_pieces: 6,
    box,
  }
}

test "the tally says what's spare, or what's missing" {
  full = Tally { lines: 35, detours: 7, spots: 2, towers: 12, spare: 0, short: 0 }
  expect forked(56).tally() == full and forked(56).fits_the_box()
  expect forked(60).tally() == Tally { ..full, spare: 4 }
  expect forked(55).tally() == Tally { ..full, short: 1 } and not forked(55).fits_the_box()
}

test "a tower's dominoes are down once it falls" {
  expect [0, 10, 11, 23, 24, 32].map(beat => forked(56).fallen(beat)) == [1, 11, 12, 36, 43, 56]
}

test "a clip's end follows the beat that it's dragged to, as far as there's room" {
  expect [0, 16, 17, 30, 99].map(beat => forked(56).detour_ending_at(1, beat)) == [0, 0, 1, 14, 30]
}

test "a line that's toppled from both ends takes two dominoes for each beat" {
  straight = at_once([:push, :push], [link(0, 1, 9)])
  design = Design { straight, detours: [0], rooms: [50], tower_pieces: 0, box: 99 }
  expect design.detour_ending_at(0, 5) == 0 and design.detour_ending_at(0, 10) == 10
}

test "as many are down as in the slow model" (
  roles: [Role; 3],
  waits: [SmallCount; 4],
  links: List<SmallLink>,
  beat: u8,
) {
  straight = waiting_network(roles, each([0; 4], waits), links)
  design = Design(straight, List.filled(links.size, 0), 1, 0)
  model = topple_one_by_one(straight)
  expect design.tally().needed() == model.size
  expect design.fallen(beat) == model.count(fall => fall is some(fell) and fell <= beat)
}
