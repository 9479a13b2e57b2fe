// The buttons that play the run, and where it has got to.
import icons { Icon }
import ../state/playhead { Pace }
import ../state/saved
import ../state/shown
import ../state/sound

pub view Transport() {
  live down = shown.design.fallen(playhead.beat)

  <div class="transport">
    <button class="play" disabled={playhead.last_fall == 0} on.click={playhead.play_or_pause()}>
      if playhead.is_playing {
        <Icon name={icons.pause}/>"Pause"
      } else {
        <Icon name={icons.play}/>"Topple"
      }
    </button>
    <button
      class="ghost icon"
      aria-label="Stand them up"
      data-tip="Stand them up"
      disabled={playhead.position == 0.0}
      on.click={playhead.rewind()}
    >
      <Icon name={icons.rotate_ccw}/>
    </button>
    <div class="segmented" role="group" aria-label="Playing speed">
      for pace in Pace.all {
        <button
          class="small"
          aria-pressed={pace == playhead.pace}
          on.click={playhead.set_pace(pace)}
        >
          {pace.label}
        </button>
      }
    </div>
    <button
      class="ghost icon"
      aria-label="Sound"
      data-tip="Sound"
      aria-pressed={sound.is_on}
      on.click={sound.toggle()}
    >
      <Icon name={if sound.is_on { icons.volume_2 } else { icons.volume_x }}/>
    </button>
    <p class="readout">
      <b class="clock">"{saved.supplies.seconds(playhead.position).to_fixed(2)} s"</b>
      <span class="down">"{@down} of {shown.design.tally().needed()} down"</span>
    </p>
  </div>
}
