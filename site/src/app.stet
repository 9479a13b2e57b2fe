// The page's frame.
import browser
import widgets/toasts
import widgets/tooltips
import ./state/hold
import ./state/pointers
import ./state/saved
import ./views/box { BoxPanel }
import ./views/finale { Finale }
import ./views/floor { Floor }
import ./views/keys
import ./views/piece_list { PieceList }
import ./views/timeline { Timeline }
import ./views/toolbar { Toolbar }
import ./views/trial { Trial }

view Page() {
  <div
    class="app"
    style.min-height="{hold.held?.page_height else 0.0}px"
    on.mount={pointers.listen(element)}
    on.keydown={keys.press(event)}
  >
    <header class="masthead">
      <Logo/>
      <hgroup>
        <h1>"Domino Run Timer"</h1>
        <p>"One box of dominoes, and every tower falls at once."</p>
      </hgroup>
      <Toolbar/>
    </header>
    if hold.held?.has_notice else saved.is_unreadable {
      <p class="alert warning" role="status">
        "Your saved run couldn't be read, so this is an example."
      </p>
    }
    <main>
      <div class="stage"><Floor/><Timeline/></div>
      <aside><Finale/><BoxPanel/><Trial/></aside>
      <PieceList/>
    </main>
    <keys.Help/>
    <tooltips.Tooltips/>
    <toasts.ToastList/>
  </div>
}

view Logo() {
  <svg class="logo" viewBox="0 0 44 32" aria-hidden="true">
    <rect class="tone-0" x="3" y="6" width="7" height="25" rx="1.5" transform="rotate(32 10 31)"/>
    <rect class="tone-2" x="20" y="6" width="7" height="25" rx="1.5" transform="rotate(14 27 31)"/>
    <rect class="tone-1" x="35" y="6" width="7" height="25" rx="1.5"/>
  </svg>
}
