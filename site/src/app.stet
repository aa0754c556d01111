import browser
import ./lettering/nib

task load_handwriting {
  if not window.supports("FontFace") { return }
  document.fonts.add(await FontFace("Felt", nib.font_file()).load())
}

view Page() {
  <main>
    <h1>"Three Eggs to the Favor"</h1>
  </main>
}
