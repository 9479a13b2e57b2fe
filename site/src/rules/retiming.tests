import ./choices { Tangle, diamond, every_choice, with_waits }
import ./models { SmallCount }

test "the last tower is held back too, if that lets the others catch up" {
  together = soonest(diamond(0), 0) else panic("no detours")
  expect together.detours == [2, 0, 0, 1, 0] and together.network().finales() == [10, 10]
}

test "the towers can be brought just as close as by trying every choice" (
  tangle: Tangle,
  waits: [SmallCount; 2],
) {
  start = each(tangle.design(), with_waits(tangle.design(), [(0, waits[0]), (2, waits[1])]))
  closest = every_choice(start).map(it => it.0).min() else panic("no choices")
  expect soonest(start, Count(closest)).map(it => it.network().spread()) == closest
  if closest > 0 { expect soonest(start, closest - 1) is none }
}
