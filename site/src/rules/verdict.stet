// Whether the towers fall together, which is the page's headline.
import ./network { Network }

pub type Verdict =
  | no_towers
  | none_falls
  | one_falls
  | together(towers: Int)
  | partly_together(falling: Int, towers: Int)  // The other towers stay up.
  | apart(beats: Int)

pub fn of(run: Network) -> Verdict {
  spec tower_count = run.roles.count(role => role == :tower)
  spec fall_count = run.finales().size
  claim match result {
    :no_towers => tower_count == 0
    :none_falls => tower_count > 0 and fall_count == 0
    :one_falls => fall_count == 1
    :together(all) => 2 <= all and all == tower_count and all == fall_count and run.spread() == 0
    :partly_together(some_of, all) =>
      2 <= some_of < all and some_of == fall_count and all == tower_count and run.spread() == 0
    :apart(beats) => beats > 0 and beats == run.spread() and fall_count >= 2
  }

  // Nobody is told that all the towers fall together if one would stay up, or miss the beat.
  claim if result is :together(_) {
    every spot, role in run.roles {
      if role == :tower { run.has_finale(spot, run.finales()[0]) }
    }
  }

  (falling, towers) = (run.finales().size, run.tower_count())
  if towers == 0 { return :no_towers }
  if falling == 0 { return :none_falls }
  if falling == 1 { return :one_falls }
  if run.spread() > 0 { return :apart(run.spread()) }
  if falling < towers { :partly_together(falling, towers) } else { :together(towers) }
}
