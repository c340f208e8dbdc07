// The last look at a design, which shows the letters that are weak or out of place. It's the only
// way to save, or to download a design that has any.
import browser
import icons { Icon }
import widgets/dialog
import ./artwork { Artwork, view_box }
import ./gallery
import ./ink { Side, seen_from }
import ./lettering { Highlight, Lettering }
import ./marks { Mark }
import ./reading { clear_score, percent }
import ./studio

pub view Review(on.close) {
  live artwork = studio.artwork()
  live reads_well = @artwork.reads_well()

  fn work_on(tile: Int) {
    studio.select(tile)
    on.close()
  }

  <ReviewDialog
    artwork={@artwork}
    is_on_sheet={true}
    on.choose={work_on(value)}
    on.close={on.close()}
  >
    <button class="ghost" on.click={on.close()}>"Keep drawing"</button>
    <button on.click={download(@artwork)}><Icon name={icons.download}/>"Download SVG"</button>
    <button
      class="primary"
      autofocus={@reads_well}
      on.click={
        gallery.save_current()
        on.close()
      }
    >
      if @reads_well { "Save to gallery" } else { "Save anyway" }
    </button>
  </ReviewDialog>
}

pub fn download(artwork: Artwork) {
  file = artwork.file()
  Files.download(File([file.text], file.name, type: "image/svg+xml"))
}

// `children` are the buttons. The letters of the design that's on the sheet can be pressed, and
// `on.choose` then gives their pairing.
pub view ReviewDialog(
  artwork: Artwork,
  is_on_sheet: Bool,
  children: view(),
  on.choose: Int,
  on.close,
) {
  live strokes = artwork.strokes()
  live listed = Side.all.flat_map(side => artwork.doubtful(side))
  live doubts = @listed.size
  live weak = @listed.count(letter => letter.verdict != :clear)
  live misplaced = @listed.count(letter => letter.is_out_of_place)

  <dialog.Dialog class="review" aria-labelledby="review-title" on.close={on.close()}>
    // A tall review scrolls to whatever has the focus, which mustn't hide the weak letters.
    <h2 id="review-title" tabindex="-1" autofocus={@doubts > 0}>{heading(@weak, @misplaced)}</h2>
    <div class="proofs">
      for side in Side.all {
        <div class="proof {side.name}">
          <svg
            viewBox={view_box(@strokes, least_half_width: artwork.design.half_width())}
            role="img"
            aria-label="The {side.name} word"
          >
            for i, letter in artwork.doubtful(side) key i {
              <Highlight left={letter.left} right={letter.right}/>
            }
            <Lettering strokes={seen_from(side, @strokes)} nib={artwork.nib}/>
          </svg>
          <ul>
            for i, letter in artwork.doubtful(side) key i {
              <li>
                if is_on_sheet {
                  <button class="link" on.click={on.choose(letter.tile)}>
                    <Doubt letter={letter}/>
                  </button>
                } else {
                  <Doubt letter={letter}/>
                }
              </li>
            }
          </ul>
        </div>
      }
    </div>
    <p class="note">
      if @doubts == 0 {
        "Every letter scores at least {percent(clear_score)}% against its skeleton. A friend is still the best judge."
      } else {
        if @weak > 0 {
          "A letter is weak if it scores under {percent(clear_score)}%. "
        }
        if @misplaced > 0 {
          "A letter is out of place if its pairing's ink reaches the middle of one beside it. "
        }
        if is_on_sheet {
          "Choose one to work on it, or trust your own eye."
        } else {
          "Open “{artwork.title()}” to work on it, or trust your own eye."
        }
      }
    </p>
    <footer>children()</footer>
  </dialog.Dialog>
}

view Doubt(letter: Mark) {
  <b>{letter.reading.letter.name}</b>
  " {letter.remark()}"
  if letter.verdict == :weak { " ({letter.score_text()})" }
}

// A pairing has a letter of each word, so no letter is out of place alone.
table heading(weak: Int, misplaced: Int) -> Text {
  0 | 0 => "It reads both ways up"
  1 | 0 => "One letter is weak"
  _ | 0 => "{weak} letters are weak"
  0 | _ => "{misplaced} letters are out of place"
  1 | _ => "One letter is weak, and {misplaced} are out of place"
  _ | _ => "{weak} letters are weak, and {misplaced} are out of place"
}
