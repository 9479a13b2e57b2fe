// What the builders have, and what they measured in their trial.
import json { Json }
import ./network { Count }

pub type BoxSize = Int where 1 <= it <= 99_999, "must be from 1 to 99,999"
pub type TowerSize = Int where 0 <= it <= 999, "must be from 0 to 999"
pub type FloorWidth = Int where 120 <= it <= 600, "must be from 120 to 600"
pub type Spacing = Int where 15 <= it <= 60, "must be from 15 to 60"
pub type TrialSize = Int where 5 <= it <= 999, "must be from 5 to 999"
pub type Hundredths = Decimal(2)
pub type TrialTime = Hundredths where 0.10 <= it <= 99.00, "must be from 0.1 to 99"
pub type Wait = Hundredths where 0.00 <= it <= 10.00, "must be from 0 to 10"

pub data Supplies {
  box: BoxSize = 350,
  tower_pieces: TowerSize = 9,
  floor_cm: FloorWidth = 240,
  spacing_mm: Spacing = 25,  // From the front of one domino to the front of the next.
  trial_pieces: TrialSize = 30,
  trial_seconds: TrialTime = 1.16,  // From when the first one tips until the last one does.
}

pub Supplies is Json

// In a trial of 30 dominoes, the fall is handed on 29 times.
pub fn Supplies.beats_a_second(self) -> F64 {
  F64(@trial_pieces - 1) * 100.0 / F64(@trial_seconds.units)
}

pub fn Supplies.seconds(self, beats: F64) -> F64 { beats / @beats_a_second() }

// A wait to the nearest beat, where half a beat rounds up. This uses whole numbers, since a float
// can fall just short of the half.
pub fn Supplies.beats_in(self, wait: Wait) -> Count {
  // Times are multiplied here by the number of beats in the trial, to keep them whole.
  spec late_by = result * @trial_seconds.units - wait.units * (@trial_pieces - 1)
  claim -@trial_seconds.units < 2 * late_by <= @trial_seconds.units

  (2 * wait.units * (@trial_pieces - 1) + @trial_seconds.units) / (2 * @trial_seconds.units)
}

pub fn Supplies.cm_a_second(self) -> F64 { @beats_a_second() * F64(@spacing_mm) / 10.0 }

test "the speed comes from the trial" {
  supplies = Supplies { trial_pieces: 41, trial_seconds: 2.00, spacing_mm: 30 }
  expect supplies.beats_a_second() == 20.0 and supplies.cm_a_second() == 60.0
  expect supplies.seconds(50.0) == 2.5
}

test "a wait goes to the nearest beat, and half a beat rounds up" {
  waits: List<Wait> = [0.00, 0.01, 0.02, 0.49, 0.50, 0.58, 1.60, 10.00]
  expect waits.map(wait => Supplies {}.beats_in(wait)) == [0, 0, 1, 12, 13, 15, 40, 250]
  expect Supplies { trial_seconds: 1.45 }.beats_in(1.60) == 32
  expect Supplies { trial_pieces: 999, trial_seconds: 0.10 }.beats_in(10.00) == 99_800
  expect Supplies { trial_pieces: 5, trial_seconds: 99.00 }.beats_in(10.00) == 0
}
