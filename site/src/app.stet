// Three Eggs to the Favor: a village that trades in buttons, eggs and favors.
import widgets/dialog
import widgets/tooltips
import ./art/easel
import ./art/marker { Marker }
import ./art/picking
import ./rules/favors { Favors }
import ./rules/oats { Oats }
import ./rules/village { Village }
import ./theater
import ./views/books { Books }
import ./views/comic { Comic }
import ./views/controls { Calendar, Extras, Pacing }
import ./views/keepsake { Keepsake }
import ./views/neighbor { Neighbor }
import ./views/notices { Toasts }
import ./views/picture { Picture }
import ./views/projector
import ./views/rates { Rates }
import ./words/narrator

// No handler can move the story on. Only the picture's own frames do.
claim never uses Village.step except [theater.tick]
claim never uses theater.tick except [projector.play]

// Nothing is shown but by code that draws it again after the browser's graphics restart.
claim never uses Marker.for_canvas except [easel.set_up, easel.keep_painted, picking.scrap]

// No favor is called in without its sack.
claim never uses Favors.call_in except [Oats.bring_in]

view Page() {
  <main class="light">
    <header>
      <h1>"Three Eggs to the Favor"</h1>
      <Calendar/>
    </header>
    <div class="stage">
      <Picture/>
      <div class="narration">
        <p class="caption">{narrator.caption(theater.show.village)}</p>
        <Pacing/>
      </div>
    </div>
    <aside>
      <Rates/>
      <Neighbor/>
      <Keepsake/>
      <Extras/>
    </aside>
    if theater.overlay is some(:comic(pair)) { <Comic pair={pair}/> }
    if theater.overlay is some(:books) { <Books/> }
    <dialog.ConfirmDialog/>
    <Toasts/>
    <tooltips.Tooltips/>
  </main>
}
