import ./models { SmallLink, link, small_network, topple_one_by_one }

test "a fork sets off both of its branches" {
  network = Network {
    roles: [:push, :joint, :tower, :tower],
    links: [link(0, 1, 10), link(1, 2, 5), link(3, 1, 20)],
  }

  expect network.beats() == [some(0), some(11), some(17), some(32)]
  expect network.finales() == [17, 32] and network.spread() == 15
}

test "a meeting point falls to the first front that reaches it" {
  network = Network { roles: [:push, :push, :joint], links: [link(0, 2, 30), link(1, 2, 4)] }
  expect network.beats() == [some(0), some(0), some(5)]
}

test "a tower sets off nothing" {
  network = Network { roles: [:push, :tower, :tower], links: [link(0, 1, 3), link(1, 2, 3)] }
  expect network.beats() == [some(0), some(4), none]
  expect network.finales() == [4] and network.spread() == 0
}

test "nothing falls without a push" {
  network = Network { roles: [:joint, :tower], links: [link(0, 1, 3), link(0, 0, 8)] }
  expect network.beats() == [none, none]
}

test "spots fall when they do in the slow model" (roles: [Role; 3], links: List<SmallLink>) {
  network = small_network(roles, links)
  expect network.beats() == topple_one_by_one(network)[..6]
}

test "the finales and their spread are those of the slow model" (
  roles: [Role; 3],
  links: List<SmallLink>,
) {
  network = small_network(roles, links)
  var falls = List<Count>()
  for spot, beat in topple_one_by_one(network)[..6] {
    if network.roles[spot] == :tower and beat is some(fell) { falls.push(fell) }
  }

  expect network.finales() == falls
  falls.sort()
  expect network.spread() == (falls.last() else 0) - (falls.first() else 0)
}
