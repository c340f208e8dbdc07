# Words Both Ways Up

This is a page for drawing ambigrams: lettering that reads as one word, and as another when it's
turned around. You write in one view, while a second pen writes the same strokes upside down in the
other. The page scores every letter as you draw, and can pull your strokes toward a shape that reads
both ways.

## Make your first ambigram

Run this in the project's folder, and open http://127.0.0.1:8080.

    stet run --watch

1. Type `mom` in the first field and `wow` in the second, and press "Pair the letters".
2. Press "Sketch the rest". The upper view now reads "mom" and the lower one "wow", and every letter
   scores 97% or more.
3. Press "Check and save". The review says "It reads both ways up".
4. Press "Save to gallery". A card called "mom / wow" appears below the paper.
5. Press "Download" on that card, and you get `mom-wow.svg`.

To letter it yourself, skip the sketch, and write in either view with a mouse, a pen or a finger.
The wide guide is the word that you're looking at, and the dotted one is the other. The slider pulls
your strokes toward a compromise, and moving it back undoes that. The panel below it offers other
pairings, and other forms of each letter. Unsaved work is in Recent drafts, below the gallery.

P is the pen, E the eraser, M Move, B Bend, T Trim and G the guides. Ctrl+Z undoes, and Ctrl+Shift+Z
redoes. When a word is too wide for the window, a button closes in on one pairing.

## What is proved, and what is only tested

| Part | This is proved | This is only tested |
|-|-|-|
| Pairings | Every letter is in one pairing, in order. | The pairings are good ones. |
| Views | Turning the ink is an exact half turn. | The views and the file are painted so. |
| Drawing | A stroke loses none of its points. | The tools follow the pointer. |
| Corrections | Each one lifts the weaker score. | The scoring works, and the proposals help. |
| Holding | The slider leaves held ink alone. | The page marks what's held. |
| Reshaping | Move and Bend change no other stroke. | The right stroke is grabbed. |
| Review | It lists just the doubtful letters. | They're highlighted in the right place. |
| Saving | A record opens as it was written. | The browser keeps the record. |
| Downloads | A card gives its own design's file. | Each button passes the right design. |
| Drafts | The newest 20 that are stored are listed. | Your work is among those stored. |
| Tabs and presses | Nothing is proved. | Reloads and double clicks do no harm. |

The proofs cover what the page works out. It's always only tested that a button or a drag does its
job and no other, that the screen shows the result, and that the page doesn't stop with an error.

## The rules

**A sentence in bold is proved,** or checked by the compiler where it says so. Every other rule is
only tested. Distances are in small letters' heights.

### Words and pairings

- A word has up to 12 letters, from A to Z. Case, accents and spaces are dropped, and a word that's
  typed alone is read both ways.
- **The pairings of every design spell the first word from the left and the second from the right,
  and each is one letter against one or two.** So a word that's over twice as long as the other is
  refused.
- New words or pairings keep the ink of the pairings that they share with the old ones, and Undo
  brings back the rest. **Any ink that's kept is an old pairing's with the same letters, unchanged
  and with its hold.** Where a pairing comes up twice, ink stays with its own letters if it can, and
  otherwise takes the first such place that's blank.
- Choosing another form stretches the ink sideways. **It keeps the hold, and every stroke and point
  at its height, unless the ink is an untouched sketch that isn't held.** That is sketched again.
- A sketch is asked for, and isn't a correction. **"Sketch the rest" leaves a drawn pairing alone.**
- New words over an untouched example start blank. An example is untouched until its words,
  pairings, forms, ink or holds change, and sketching all of its words yourself gives that example.

### The two views

- Both views show one list of strokes. **Turning it gives every stroke a twin, point for point,
  opposite the center.** The views are painted a half turn apart to within a pixel, even during a
  stroke, a drag or a replay, and so are the review's two pictures.
- The views widen to show a flourish. **Their frame reaches every point that it's given, to either
  side.** They stay still during a drag, so ink that's carried past a side shows when you let go.
- Ink and scores move neither view, in windows from 320 to 1400 pixels wide. The scores stay apart
  and in sight, in two rows if one is too narrow.

### Drawing

- A stroke is shared among the pairings that it runs through. **Its pieces have every point in
  order, add points only on the lines between pairings, and meet on those lines. Each point is kept
  where it was drawn, and no earlier ink is lost.** Ink on a guide goes to that guide's pairing.
- The pen stops 20 from the middle. The eraser takes one pairing's piece of a stroke at a time.
- Escape drops a stroke or a drag that's under way. Among fingers, the first one draws. A pen or a
  mouse that presses anywhere on the page drops whatever a finger hasn't finished.
- Undoing Open brings back the slider and the nib too, and no other Undo moves them. Undo doesn't
  outlast a reload.
- The paper and the slider ignore a press that comes within half a second and 30 pixels of one that
  went to something else, or that was itself ignored. So a double click or tap on a button does
  nothing to them, with any tool, but one on the paper draws two dots.
- A choice in the Nib list counts as a press anywhere within 150 pixels of the one that opened it.
  If one button's press puts another in its place, Stet itself drops the second press.

### Scores and corrections

- A score measures how near the ink lies to the letter's closest skeleton, and drops if another
  letter's is nearer. Under 75% is weak. Ink in the margin counts toward the nearest pairing. The
  proofs take the score as it comes.
- Each pairing is corrected by itself, and its reading on one side is the score of its worst letter
  there. **At each notch of the slider, its ink is either the same as at the notch before, or has a
  strictly better weaker reading.**
- **A letter that scores 75% or more at one notch does so at every higher one. A step that would
  help is passed over for no other reason.**
- **A correction adds and removes no stroke, and moves no point more than 0.3 across, up or down, or
  off the top or the bottom of the paper. At 0% it moves nothing.** Joined-up writing stays joined.
- **A design's ink at a notch is each pairing's ink at that notch, in its place in the row. Its
  scores are those of that very ink, with any stroke that's under way, read as it lies for one word
  and after a half turn for the other.** The views, the review, the file and the card all use the
  slider's notch.

### Holding

- "Hold", in a pairing's panel, makes its ink as shown its drawing. Releasing it lets the slider
  correct that ink. Each is a step for Undo.
- **The slider never changes a held pairing's ink or scores, and a blank pairing is never held.
  Holding changes no ink and no score at that notch, and releasing keeps the drawing.**
- The pen and the eraser work in a held pairing, uncorrected.
- Both views mark held pairings, and the slider's panel counts them. The review, the cards and the
  file don't mark them.

### Move, Bend and Trim

- These tools act on the ink as it's shown, in either view. **Afterward, a pairing that shows the
  same ink is untouched, and any other is held or blank.**
- Move and Bend grab the nearest point of ink within a circle that's the eraser's size, anywhere
  along a stroke, and hovering shows which stroke that is. It goes as far as the pointer does,
  without jumping to it.
- Joined-up writing is grabbed as one stroke, and stays joined. Pieces are joined if one ends where
  the other begins, exactly on the line between their pairings. Strokes that cross there each go
  straight on.
- A moved or bent stroke is shared out as if it had been drawn there. **Each pairing then shows its
  other strokes just as it did, its pieces of the new one, and nothing else.**
- **Move keeps a stroke's shape, and goes the whole way if there's room.** With Bend, the rest of
  the stroke follows less and less. **Bend moves no point that's 0.5 or more from the grabbed one.**
- **Neither takes a point off the top or the bottom of the paper or beyond the pen's reach, or
  further out if it's there already.** Ink that meets the top or the bottom can slide along it.
  Bend's proofs are about its points before they're joined into a smooth stroke.
- Trim rubs out just the ink that the same circle passes over, which may split a stroke, and drops a
  leftover that's under 0.005 long. **It leaves no point that it measures as under the circle.**
- Both views and the scores follow a drag, and letting go keeps what they show, as one step for
  Undo. A drag that changes no ink does nothing, and one is dropped if something else changes the
  design first.

### The review

- A pairing is out of place if any of its ink, as drawn, reaches the middle of a neighboring one, as
  ink in the margin can when the words grow. That moves no ink and changes no score, and a flourish
  into an empty margin doesn't count.
- **Each letter is scored once and in order, by its own pairing. The review lists just those that
  are blank, under 75% or in a pairing that's out of place.** It opens at its top, and highlights
  them in their own places. A weak design can still be saved.
- Nothing is saved or downloaded before those letters are shown. **The compiler checks that only the
  sheet's review makes a gallery record, and that only a review or a card's Download gives a file.**
  No other control adds a card, apart from "Put it back".

### Saving and downloading

- **Any design that's written as a record and read back has the same words, pairings, forms, ink,
  holds, corrections, notch and nib.** That relies on a check whenever ink changes: no stroke is
  empty, and no point is over 32 from its pairing's middle.
- Corrections are worked out again on opening, so an older design may differ from its card, which
  shows it as it was saved. A design from before there were holds has none.
- A design gets a gallery card, and is announced, only once it's stored. If there's no room, the
  page says so, and the design stays a draft until it's saved again. A card that can't be put back
  becomes a draft.
- The file has the ink of the review's upright picture, to within a pixel, and nothing else.
- A card in either list downloads the file that opening its design would give, upright even if the
  card is turned. **A design's record gives the same file, with the same name, as the design
  itself.**
- A card's design that reads well takes one press. **One press gives no file but that record's, none
  if it's damaged, and none unless every pairing scores 75% or more both ways and is in place.** Any
  other design opens a review of its own first, even after "Save anyway". That review lists its
  letters, but doesn't lead to them.
- A card's Download changes nothing on the sheet, in either list, or in Undo. **The compiler checks
  that it never uses the browser's storage,** where every change to a design or a list goes.
- The page says so if a design is too damaged to open. A record with no ink gives no file. Each list
  says how many records couldn't be read, and leaves them stored.

### Drafts and tabs

- The gallery and the drafts stay in this browser. In both, designs that differ only in their slider
  or nib are different.
- Each tab has its own design, which a reload never changes. A new tab or the next visit starts from
  the one that changed last, unless its draft was deleted.
- Recent drafts has each tab's latest design, even once that tab is closed, and a duplicated tab has
  a draft of its own. A tab's edits replace that draft, so the eraser, reshaping, "Clear this one"
  and Undo leave no extra one.
- It also has a design as it was before an example, "Clear the ink" or Open replaced it, or before
  new words or another pairing removed any of its ink. It leaves out blank designs and untouched
  examples.
- **It lists the newest 20 stored drafts that aren't in the gallery, newest first and each once.
  Clearing out picks only drafts that are in the gallery or behind those 20.** Until then a draft
  opens as it was, unless you delete it, which can't be undone and leaves the sheet alone.
- A design that's deleted from the gallery is a draft again, the newest, if it's on any tab's sheet.
- If there's no room for a draft, the page says so.

## Limits

- Stet's pages are experimental. This one has been tried only in Chromium, and its tests use a mouse
  in place of a pen.
- With only a keyboard you can sketch, clear, pull, hold and save, but can't draw, erase or reshape
  a single stroke.
- A score is a rough guide. It can pass a letter that a person would stumble on, and a flourish or a
  dot in the margin can make a good letter weak. Most pairs of letters have no sketch that passes.
- A correction may cost a clear letter something, down to 75%, and then the slider sits idle. A
  traced k against a c stops changing at 50%.
- Ink that stops short of its neighbor's middle isn't out of place, even if it overlaps that letter
  or changes places with it. A harmless flourish that gets that far is, even if it runs above the
  letter or that pairing is blank.
- A close-up shows just a part of the ink, and ink at the very edge of a view can be cut in half.
- Drawing with a finger leaves the keyboard in a word field, if that's where it was. Keys such as E
  and Ctrl+Z then go to that field.
- A tab that the browser brings back, after a crash or to save memory, looks like a duplicate, so
  its next change leaves one extra draft. Two tabs can share a draft if one is duplicated while it
  shows another site, and the browser hasn't kept the page for Back.
- A sleeping tab lists a deleted card's design when it wakes. If it slept through the saving too, it
  takes its draft for deleted, and doesn't.

## The code

    stet prove                # proves the claims
    stet test --scripts       # runs the tests, and those of what's painted need this flag
    stet release --scripts    # writes the site to site/dist

It's all in site/src, and each claim is in the function or the type that it's about.

| Job | Modules |
|-|-|
| The rules | words, pairing, ink, correction, tile, keeping, design, recent |
| Reading | alphabet, notation, layout, likeness, reading, marks |
| Proposing | planner, compromise, sketch |
| Changing strokes | cutting, erasing, drag, joining, reshaping, trimming, swapping |
| Pictures and records | frame, nib, artwork, saved, keepsake, opening |
| State | studio, pens, presses, framing, replay, examples |
| Storage | sheet_store, gallery_store, drafts, own_draft |
| Views | app, word_form, toolbar, sheet, lettering, pull_panel, pairing_panel, review, gallery, cards, card_download |

In the code, a pairing with its ink is a `Tile`, and a row of those is a `Design`, whose methods are
sorted by job in design/. With its slider and nib that's an `Artwork`, and an artwork's record is a
`Saved`. own_draft.stet lists the states that a tab's draft can be in. Longer lemmas are in proofs/.

A file's tests are in the .tests file beside it, and helpers.tests, outlines.tests and
pictures.tests have what they share. holding.tests tries Hold on the page, and drafts_model.tests
compares two tabs with a plain model. paint.tests looks at screenshots through
site/drivers/screenshots.mjs, which needs `chromium` on the PATH or at CHROME_PATH.

The page uses Stet's look, icons, dialog, menus, toasts, tooltips, shortcuts and extra/undo. It
leaves out extra/zoomable and extra/gestures, because they pan on a drag, and here a drag draws.
