// The moment of the run that's on show, and playing from there.
import ./saved
import ./shown
import ./sound

pub table Pace | label: Str | factor: F64 {
  slow         | "¼×"       | 0.25
  half         | "½×"       | 0.5
  real         | "1×"       | 1.0
}

// How many beats a tower takes to come down, in the picture.
pub const collapse_beats = 12

// In beats since the start.
pub var position = 0.0
pub var is_playing = false
pub var pace = Pace.real

// At the very start, no push has been given yet, so nothing is down.
pub live moment = if @position == 0.0 { -1.0 } else { @position }
pub live beat = @moment.floor().to_int_clamped()

pub live last_fall = max(
  shown.beats.filter_map(it => it).max() else 0,
  shown.sweeps.filter(it => it.is_toppled()).map(it => it.end()).max() else 0,
)

pub live end = @last_fall + collapse_beats

pub fn scrub_to(beats: Int) {
  @is_playing = false
  @position = F64(beats.clamp(0, @end))
}

pub fn rewind() { scrub_to(0) }

pub fn play_or_pause() {
  if @position >= F64(@end) { @position = 0.0 }
  @is_playing = not @is_playing and @last_fall > 0
}

pub fn set_pace(chosen: Pace) { @pace = chosen }

task play {
  run while @is_playing

  var last_frame = await Window.next_frame()
  while @position < F64(@end) {
    now = await Window.next_frame()

    // A hidden tab gets no frames, so a long gap counts as a short one.
    seconds = min(now - last_frame, 100.0) / 1000.0 * @pace.factor
    before = @beat
    @position = min(@position + seconds * saved.supplies.beats_a_second(), F64(@end))
    last_frame = now
    sound_between(before, @beat)
  }

  @is_playing = false
}

fn sound_between(before: Int, now: Int) {
  toppled = shown.sweeps.sum(it => it.fallen(now).total() - it.fallen(before).total())
  if toppled > 0 { sound.clack(toppled) }
  if shown.towers.any(tower => tower.beat is some(fell) and before < fell <= now) { sound.crash() }
}
