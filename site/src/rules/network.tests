import ./models { SmallCount, SmallLink, link, small_network, topple_one_by_one, waiting_network }

test "a fork sets off both of its branches" {
  network =
    at_once([:push, :joint, :tower, :tower], [link(0, 1, 10), link(1, 2, 5), link(3, 1, 20)])

  expect network.beats() == [some(0), some(11), some(17), some(32)]
  expect network.finales() == [17, 32] and network.spread() == 15
}

test "a meeting point falls to the first front that reaches it" {
  network = at_once([:push, :push, :joint], [link(0, 2, 30), link(1, 2, 4)])
  expect network.beats() == [some(0), some(0), some(5)]
}

test "a tower sets off nothing" {
  network = at_once([:push, :tower, :tower], [link(0, 1, 3), link(1, 2, 3)])
  expect network.beats() == [some(0), some(4), none]
  expect network.finales() == [4] and network.spread() == 0
}

test "nothing falls without a push" {
  network = at_once([:joint, :tower], [link(0, 1, 3), link(0, 0, 8)])
  expect network.beats() == [none, none]
}

test "spots fall when they do in the slow model" (roles: [Role; 3], links: List<SmallLink>) {
  network = small_network(roles, links)
  expect network.beats() == topple_one_by_one(network)[..6]
}

test "the finales and their spread are those of the slow model" (
  roles: [Role; 3],
  links: List<SmallLink>,
) {
  network = small_network(roles, links)
  var falls = List<Count>()
  for spot, beat in topple_one_by_one(network)[..6] {
    if network.roles[spot] == :tower and beat is some(fell) { falls.push(fell) }
  }

  expect network.finales() == falls
  falls.sort()
  expect network.spread() == (falls.last() else 0) - (falls.first() else 0)
}

// Two pushes with a line of 9 between them, and a line of 4 from the second to a tower.
fn two_pushes(first: Count, second: Count) -> Network {
  Network {
    roles: [:push, :push, :tower],
    waits: [first, second, 0],
    links: [link(0, 1, 9), link(1, 2, 4)],
  }
}

test "a push falls when its hand comes, and the beats still count from the start" {
  expect two_pushes(0, 7).beats() == [some(0), some(7), some(12)]
  expect two_pushes(25, 20).beats() == [some(25), some(20), some(25)]
}

test "a push that a front gets to before its hand falls then, and sets off its other lines" {
  expect two_pushes(0, each(10, 11, 250)).beats() == [some(0), some(10), some(15)]
}

test "with waits too, spots fall when they do in the slow model" (
  roles: [Role; 3],
  waits: [SmallCount; 4],
  links: List<SmallLink>,
) {
  network = waiting_network(roles, waits, links)
  expect network.beats() == topple_one_by_one(network)[..6]
}
