// Downloads a card's design without opening it.
import icons { Icon }
import widgets/toasts
import ./artwork { Artwork }
import ./review { ReviewDialog, download }
import ./saved { Saved, damage_notice }

// This isn't the card's, since another tab can take the card away while its review is open.
var under_review: Artwork? = none

pub fn start(record: Saved) {
  // The file is the record's own, and is given at once only if there's no letter to show.
  claim before download(given) { record.artwork() == given and given.has_no_doubts() }

  claim if record.artwork() is some(found) and found.reads_well() { download called }

  // Any change to the sheet's design, its slider or its nib would be stored, as would a card's.
  claim never uses Storage

  artwork = record.artwork() else return toasts.show(damage_notice, kind: :error)
  if artwork.reads_well() { download(artwork) } else { @under_review = artwork }
}

fn finish(artwork: Artwork) {
  claim never uses Storage

  download(artwork)
  @under_review = none
}

// Shows a design's weak and out-of-place letters before it's downloaded.
pub view CardReview() {
  artwork = @under_review else return

  <ReviewDialog artwork={artwork} is_on_sheet={false} on.close={@under_review = none}>
    <button class="ghost" on.click={@under_review = none}>"Cancel"</button>
    <button class="primary" disabled={artwork.design.is_blank()} on.click={finish(artwork)}>
      <Icon name={icons.download}/>
      "Download SVG"
    </button>
  </ReviewDialog>
}
