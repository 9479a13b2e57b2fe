import ./models { link }
import ./network { Count, Link, Role, at_once }

// A push, and a tower for each entry. One that has a length is at the end of a line from the push.
fn star(lengths: [Count?]) -> Network {
  var roles: List<Role> = [:push], links = List<Link>()
  for length in lengths {
    roles.push(:tower)
    if length is some(pieces) { links.push(link(0, roles.size - 1, pieces)) }
  }

  at_once(roles, links)
}

test "the verdict counts the towers that stay up, and the beats between those that fall" {
  expect of(star([])) == :no_towers
  expect of(star([none, none])) == :none_falls
  expect of(star([some(4)])) == :one_falls and of(star([none, some(4)])) == :one_falls
  expect of(star([some(4), some(4)])) == :together(2)
  expect of(star([some(4), none, some(4)])) == :partly_together(2, 3)
  expect of(star([some(5), none, some(4)])) == :apart(1)
  expect of(star([some(6), some(9), some(4)])) == :apart(5)
}
