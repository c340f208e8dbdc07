// The page's outline.
import widgets/tooltips
import ./frame { Frame }
import ./ink { Side }
import ./pairing_panel { PairingPanel }
import ./pull_panel { PullPanel }
import ./sheet { Sheet }
import ./studio
import ./toolbar { Toolbar }
import ./word_form { WordForm }

view Page() {
  live frame = Frame.around(studio.design.half_width(), 4300)

  <div class="studio" on.keydown={toolbar.press_key(event)}>
    <header class="masthead">
      <h1>"Words Both Ways Up"</h1>
      <p>"Write one word, while a second pen writes another upside down."</p>
    </header>
    <WordForm/>
    <main>
      <div class="desk">
        <Toolbar/>
        for side in Side.all { <Sheet side={side} frame={@frame}/> }
      </div>
      <aside>
        <PullPanel/>
        <PairingPanel/>
      </aside>
    </main>
    <tooltips.Tooltips/>
  </div>
}
