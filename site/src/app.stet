// The page's outline.
import ./frame { Frame }
import ./ink { Side }
import ./pull_panel { PullPanel }
import ./sheet { Sheet }
import ./studio
import ./word_form { WordForm }

view Page() {
  live frame = Frame.around(studio.design.half_width(), 4300)

  <div class="studio">
    <header class="masthead">
      <h1>"Words Both Ways Up"</h1>
      <p>"Write one word, while a second pen writes another upside down."</p>
    </header>
    <WordForm/>
    <main>
      <div class="desk">
        for side in Side.all { <Sheet side={side} frame={@frame}/> }
      </div>
      <aside><PullPanel/></aside>
    </main>
  </div>
}
