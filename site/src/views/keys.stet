// The keyboard's shortcuts, and the help that lists them.
import widgets/dialog
import widgets/shortcuts { Command }
import ../rules/tools { Tool }
import ../state/gesture
import ../state/history
import ../state/pen
import ../state/playhead
import ../state/selection

type Action = play | step(beats: Int) | pick(Tool) | undo | redo | call_off | help

const commands: List<Command<Action>> = [
  Command { id: :play, label: "Topple or pause", keys: "k" },
  Command { id: :step(-1), label: "Back one domino", keys: "j" },
  Command { id: :step(1), label: "On one domino", keys: "l" },
  Command { id: :pick(:draw), label: "Draw", keys: "d" },
  Command { id: :pick(:move), label: "Move", keys: "m" },
  Command { id: :pick(:push), label: "Place a push", keys: "p" },
  Command { id: :pick(:tower), label: "Place a tower", keys: "t" },
  Command { id: :pick(:furniture), label: "Place furniture", keys: "f" },
  Command { id: :pick(:erase), label: "Erase", keys: "e" },
  Command { id: :undo, label: "Undo", keys: "mod+z" },
  Command { id: :redo, label: "Redo", keys: "mod+shift+z" },
  Command { id: :call_off, label: "Call off a drag", keys: "escape" },
  Command { id: :help, label: "Help", keys: "?" },
]

var listener = shortcuts.Listener()
var shows_help = false

pub fn open_help() { @shows_help = true }

pub fn press(event: KeyEvent) {
  match @listener.press(event, commands) else return {
    :play => playhead.play_or_pause()
    :step(beats) => playhead.scrub_to(max(playhead.beat, 0) + beats)
    :pick(tool) => pen.pick(tool)
    :undo => history.step_back()
    :redo => history.step_forward()
    :call_off => if gesture.drag is none { selection.select(none) } else { gesture.cancel() }
    :help => open_help()
  }
}

pub view Help() {
  if @shows_help {
    <dialog.Dialog class="help" aria-label="How it works" on.close={@shows_help = false}>
      <h2>"How it works"</h2>
      <ol>
        <li>
          <b>"Time a trial. "</b>"Stand up a short line, topple it, and enter how long it took."
        </li>
        <li>
          <b>"Draw your run. "</b>
          "Start from a push, fork as often as you like, and put a tower at each finale. Mark any furniture, and detours will keep off it."
        </li>
        <li>
          <b>"Stretch the early clips, "</b>
          "or use the suggested detours, until the dashed gold lines are one. If two of you push, one can wait instead, which takes no dominoes."
        </li>
        <li>
          <b>"Print it and build it. "</b>"Keep the trial's spacing, and count out each line."
        </li>
      </ol>
      <p class="muted">
        "The times assume that every domino falls at the trial's pace. Real ones vary a little on bends and forks, so be ready to add or take out a few."
      </p>
      <shortcuts.Sheet commands={commands}/>
      <footer><button class="primary" on.click={@shows_help = false}>"Got it"</button></footer>
    </dialog.Dialog>
  }
}
