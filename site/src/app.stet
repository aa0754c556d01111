// Three Eggs to the Favor: a village that trades in buttons, eggs and favors.
import browser
import widgets/tooltips
import ./lettering/nib
import ./theater
import ./views/controls { Calendar, Pacing }
import ./views/rates { Rates }
import ./words/narrator

task load_handwriting {
  document.fonts.add(await FontFace("Felt", nib.font_file()).load())
}

task play {
  var last_frame = await Window.next_frame()
  loop {
    now = await Window.next_frame()
    theater.tick(min(now - last_frame, 250.0) / 1000.0)
    last_frame = now
  }
}

view Page() {
  <main class="light">
    <header>
      <h1>"Three Eggs to the Favor"</h1>
      <Calendar/>
    </header>
    <div class="stage">
      <div class="narration">
        <p class="caption">{narrator.caption(theater.show.village)}</p>
        <Pacing/>
      </div>
    </div>
    <aside><Rates/></aside>
    <tooltips.Tooltips/>
  </main>
}
