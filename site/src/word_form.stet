// Choosing the two words.
import icons { Icon }
import ./examples { ideas }
import ./replay
import ./studio
import ./words { Words, spelling, title }

pub view WordForm() {
  var first = ""
  var second = ""
  var advice = ""
  live words = studio.design.words

  // The fields follow the design when something else changes its words, as Undo can.
  task follow_design {
    restart on @words

    show_words()
  }

  fn show_words() {
    @first = spelling(studio.design.words.upright)
    @second = spelling(studio.design.words.turned)
    @advice = ""
  }

  fn submit() {
    typed = Words.parse(@first, @second) catch mistake {
      @advice = mistake.advice()
      return
    }

    studio.set_words(typed)
    show_words()
  }

  fn try_idea(idea: (Text, Text)) {
    studio.show_example(Words.parse(idea.0, idea.1) catch _ { panic("an idea can be paired") })
    replay.show_off()
    show_words()
  }

  <div class="choosing">
    <form class="words" on.submit={submit()}>
      <WordField class="upright" aria-label="First word" placeholder="one word" text={edit @first}/>
      <Icon name={icons.refresh_cw}/>
      <WordField
        class="turned"
        aria-label="Second word"
        placeholder="the same"
        text={edit @second}
      />
      <button>"Pair the letters"</button>
    </form>
    <div class="ideas" role="group" aria-label="Examples">
      <span class="note">"or try"</span>
      for i, idea in ideas key i {
        <button class="ghost small" on.click={try_idea(idea)}>{title(idea.0, idea.1)}</button>
      }
    </div>
    if @advice != "" { <p class="alert danger" role="alert">{@advice}</p> }
  </div>
}

view WordField(edit text: Text, ...input) {
  <input value={edit @text} autocomplete="off" autocapitalize="none" spellcheck="false" .../>
}
