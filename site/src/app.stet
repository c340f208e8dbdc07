// The page's outline.
import widgets/toasts
import widgets/tooltips
import ./card_download { CardReview }
import ./drafts { RecentDrafts }
import ./framing
import ./gallery { Gallery }
import ./ink { Side }
import ./keepsake { Keepsake }
import ./pairing_panel { PairingPanel }
import ./pens
import ./pull_panel { PullPanel }
import ./review { Review }
import ./sheet { Sheet }
import ./studio
import ./toolbar { Toolbar }
import ./word_form { WordForm }

// A review shows the doubtful letters, and there's no way to save or download that goes around it,
// except to download a card's design that has none.
claim never uses Keepsake.new except [gallery.save_current]
claim never uses gallery.save_current except [Review]
claim never uses Files.download except [review.download]
claim never uses review.download except [Review, CardReview, card_download.start]

view Page() {
  var is_reviewing = false

  <div
    id="top"
    class="studio"
    on.keydown={toolbar.press_key(event)}
    on.pointerdown={if not event.touch { pens.drop_finger() }}
  >
    <header class="masthead">
      <h1>"Words Both Ways Up"</h1>
      <p>"Type two words. Write one, and a second pen writes the other upside down."</p>
      <button class="primary" disabled={studio.design.is_blank()} on.click={@is_reviewing = true}>
        "Check and save"
      </button>
    </header>
    <WordForm/>
    <main>
      <div class="desk">
        <Toolbar/>
        for side in Side.all { <Sheet side={side} frame={framing.frame}/> }
      </div>
      <aside>
        <PullPanel/>
        <PairingPanel/>
      </aside>
    </main>
    <Gallery/>
    <RecentDrafts/>
    if @is_reviewing { <Review on.close={@is_reviewing = false}/> }
    <CardReview/>
    <toasts.ToastList/>
    <tooltips.Tooltips/>
  </div>
}
