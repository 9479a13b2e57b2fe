// The buttons at the top of the page.
import icons { Icon }
import widgets/menus
import ../rules/examples { Example }
import ../state/gesture
import ../state/history
import ../state/kept
import ../state/playhead
import ../state/selection
import ./keys

pub view Toolbar() {
  <div class="row toolbar">
    <button
      class="ghost icon"
      aria-label="Undo"
      data-tip="Undo"
      disabled={not history.can_undo}
      on.click={history.step_back()}
    >
      <Icon name={icons.undo_2}/>
    </button>
    <button
      class="ghost icon"
      aria-label="Redo"
      data-tip="Redo"
      disabled={not history.can_redo}
      on.click={history.step_forward()}
    >
      <Icon name={icons.redo_2}/>
    </button>
    <menus.Menu class="ghost" aria-label="Start over">
      view label() {
        <Icon name={icons.file_plus}/><span class="wide-only">"Start over"</span>
      }
      for example in Example.all {
        <menus.MenuItem on.click={kept.start_over(example)}>{example.title}</menus.MenuItem>
      }
      if kept.run is not none {
        <menus.MenuItem on.click={kept.bring_back()}>"Bring back my last run"</menus.MenuItem>
      }
    </menus.Menu>
    <button class="ghost" aria-label="Print" on.click={print()}>
      <Icon name={icons.printer}/><span class="wide-only">"Print"</span>
    </button>
    <button
      class="ghost icon"
      aria-label="How it works"
      data-tip="How it works"
      on.click={keys.open_help()}
    >
      <Icon name={icons.circle_question_mark}/>
    </button>
  </div>
}

action print() {
  skip if running

  stand_everything_up()
  await next_draw()
  Window.print()
}

// The browser's own menu and keys print too.
task hear_of_printing {
  loop {
    await Window.wait_for(["beforeprint"])
    stand_everything_up()
  }
}

// The printout is to build from, so it shows the saved plan with its dominoes standing.
fn stand_everything_up() {
  gesture.cancel()
  playhead.rewind()
  selection.select(none)
}
