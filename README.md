# Words Both Ways Up

A page for drawing ambigrams: lettering that reads as one word, and as another when it's turned
around. You write in one view, while a second pen writes the same strokes upside down in the other.

It's written in Stet, whose pages are experimental. It has been tried only in Chromium.

    stet run --watch          # serves it at http://127.0.0.1:8080
    stet prove                # proves its claims
    stet test --scripts       # the tests of what's painted need this flag
    stet release --scripts    # writes the site to site/dist

## Using it

1. **Type two words,** or one to read both ways. Their letters are paired from opposite ends, and
   sometimes one stands against two. The panel offers other pairings, and other forms of each
   letter.
2. **Write over the guides,** in either view, with a mouse, a pen or a finger. The wide guide is the
   word that you're looking at, and the dotted one is the other. Every letter is scored as you draw.
   "Sketch the rest" suggests strokes for the blank pairings.
3. **Move the slider** to pull the strokes toward a compromise. What you drew is kept, so moving it
   back undoes the pull.
4. **Reshape what's there** with Move, Bend and Trim. A pairing that you reshape is held, which
   means that the slider leaves it alone. "Hold", in its panel, holds or releases it by hand.
5. **Check and save.** Letters that are weak or out of place are highlighted first. You can then
   keep the design in the page's gallery, or download it as an SVG file.
6. **Go back to unsaved work** in Recent drafts, below the gallery.
7. **Download from a card,** in the gallery or in Recent drafts, without opening it.

P is the pen, E the eraser, M Move, B Bend, T Trim and G the guides. Ctrl+Z undoes, Ctrl+Shift+Z
redoes, and Escape drops a stroke or a drag that's under way. When a word is too wide for the
window, a button closes in on one pairing.

One limit: with only a keyboard, you can sketch, clear, pull, hold and save, but can't draw, erase
or reshape a single stroke. Most pairs of letters have no sketch that passes.

## Reshaping and holding

Distances are in small letters' heights. The three tools act on the ink as it's shown, in either
view.

- **Move and Bend** grab the nearest point of ink within the eraser's circle, and hovering shows
  which stroke that is. Move carries the whole stroke, and never changes its shape. With Bend, the
  rest of the stroke follows less and less, and no part that began 0.5 or more away moves.
- Joined-up writing is grabbed as one stroke, and stays joined. A moved or bent stroke is shared
  among the pairings as if it had been drawn there. Every tool finds it anywhere along its length.
- A drag stops where it would take ink off the top or the bottom of the paper, or beyond the pen's
  reach.
- **Trim** rubs out just the ink that the eraser's circle passes over, which may split a stroke.
- Both views and the scores follow a drag. It's one step for Undo, and leaves no extra draft. One
  that changes no ink does nothing. Escape, fingers and a resting hand work as they do for drawing.
- **Holding** a pairing makes its ink, as shown, its drawing, and the slider then leaves it alone.
  Releasing it lets the slider correct that ink. Each is a step for Undo.
- The three tools hold every pairing whose ink they change. A blank pairing is never held.
- The pen and the eraser work in a held pairing, uncorrected. Another form stretches its ink, and
  never sketches it again. New words or pairings that keep its ink keep its hold.
- Both views mark held pairings, and the slider's panel counts them. The review, the cards and the
  download don't mark them. Holds are stored with a design, and an older design has none.

## Downloading from a card

- A card's Download gives the file that you'd get by opening that design and downloading it, with
  the same name. It has that design's own slider, nib and holds, and is upright even if the card is
  turned.
- It changes nothing on the sheet, in the gallery or in Recent drafts.
- A design that reads well takes one press. One with weak or out-of-place letters shows them first,
  in a review of its own, and "Download SVG" there gives the file. That's because nothing is
  downloaded before those letters are shown, and a draft may never have been checked.
- A gallery card does the same, even after "Save anyway". Its record doesn't say which letters were
  shown, and an older design can have ones that only today's rules find.
- A card's review lists its letters, but doesn't lead to them, since that would change the sheet.
- If a design is too damaged to open, the page says so, and gives no file. Nor does a record that
  was edited to have no ink give one.

## The rules that it keeps

Each rule is in bold, and is followed by the part of it that's proved. The proofs cover what the page
works out. Three things are only tested, for every rule: that a button or a drag does the right job
and no other, that the screen shows the result, and that the page doesn't stop with an error.

**The two views show the same strokes, a half turn apart.** There's one list of strokes, in whole
numbers. It's proved that turning it gives every stroke a twin, point for point, opposite the
center (ink.stet). The rest is only tested:

- The views' outlines have the same corners, joined in the same order. That's tried in the middle of
  a stroke or a drag, during a replay, and after random sessions.
- In Chromium's screenshots, the ink of the two views is a half turn apart to within a pixel, and so
  is that of the review's two pictures. That's tried in light and dark mode, and at a phone's width.
- The download has the same outlines as the views, and the same attributes for painting them.
  Painted in Chromium with each nib, it has the ink of the review's upright picture to within a
  pixel, and nothing else.
- Ink and scores move neither view on the page, in windows from 320 to 1400 pixels wide. The scores
  stay apart and in sight there, in two rows if one is too narrow.

**No ink is out of sight.** It's proved that the frame around the whole word reaches every point
that it's given, to either side (frame.stet), and that a correction moves no point off the top or
the bottom of the paper (correction.stet). That the frame is given the ink that's shown is only
tested. A close-up shows just a part, and ink at the very edge can be cut in half. The views hold
still during a drag, so ink that's carried past a side comes into sight when you let go.

**Every letter of both words belongs to one pairing, in order.** It's proved that the pairings of
every design, including one that's read back from storage, spell the first word from the left and
the second from the right, and that each is one letter against one or two (pairing.stet,
design.stet). Reading the words from what was typed, and choosing good pairings, are only tested.

**A correction is kept only if it improves the weaker reading, and makes no clear letter weak.**
Each pairing is corrected by itself, and a reading is the score of its worst letter on one side.
These are proved, whatever correction is proposed (correction.stet, reading.stet, design.stet):

- At each notch of the slider, a pairing's ink is either the same as at the notch before, or has a
  strictly better weaker reading. So more pull never lowers the weaker reading.
- A letter of either word that scores 75% or more at one notch does so at every higher one. A step
  that would help is passed over for no other reason.
- The scores that decide this are those of that very ink, against each of the pairing's letters. One
  word is read from the ink as it lies, and the other in the same way after a half turn.
- A correction adds and removes no stroke, and moves no point more than 30% of a small letter's
  height across, or up or down. With the slider at 0 it moves nothing.
- The ink that a whole design gives for a notch is each pairing's ink at that notch, moved sideways
  to its place in the row. The scores that it gives are those of that ink, with any stroke that's
  under way added.

That the views, the review, the download and the gallery's card ask for the slider's notch is only
tested, at every notch. It's also only tested that the proposals help, and that they leave joined-up
writing joined. So is the score itself, which the proofs take as it comes.

**The slider never changes a held pairing's ink or scores.** That's proved of every design, and so
is that a blank pairing is never held. It's also proved that holding a pairing changes no ink and no
score at the notch that it's held at, and that releasing it keeps its drawing (tile.stet,
design.stet). The checkbox, the marks and the count are only tested.

**Reshaped ink stays as it was shown, and no other ink moves.** These are proved (design.stet,
reshaping.stet, trimming.stet):

- After a move, a bend or a trim, a pairing that shows the same ink is untouched. Any other is held
  or blank, so no notch changes it.
- After a move or a bend, each pairing shows its other strokes just as it did, its pieces of the new
  stroke, and nothing else.
- Move keeps a stroke's shape, and goes the whole way if there's room.
- Neither Move nor Bend pulls a point off the paper or beyond the pen's reach, or further out if
  it's there already. Bend pulls no point that's 0.5 or more from the one that was grabbed.
- Trim leaves no point that it measures as being under the circle's path.

These are only tested:

- Finding the stroke to grab, with all of its pieces, and making it follow the pointer.
- Joining Bend's pulled points into a smooth stroke. So Bend's limits are proved of those points,
  and not of the finished stroke.
- Trim's measuring, that it works on the ink as it's shown, and that it leaves the rest of that ink
  where it was.
- That letting go keeps the design that was shown during the drag.

**Nothing is saved or downloaded before its weak and out-of-place letters are shown.** It's proved
that each letter of a word is scored once and in order, by its own pairing. It's also proved that
the review lists just the letters that are blank, out of place or under 75% (marks.stet). Telling
that a letter has no ink, placing its highlight, and opening the review at its top are only tested.
Screenshots check that the highlight is behind just the weak letters.

The compiler checks that only a review or a card's Download gives a file (app.stet). It's proved
that a card gives one without a review only if every pairing scores 75% or more both ways and none
is out of place (card_download.stet, artwork.stet). That every such design takes just one press, and
that any other opens its own review, are only tested.

**A card's file is the one that you'd get by opening its design and downloading it.** Open and
Download read a record with one function, and one function makes every file. It's proved that any
design's record gives the same name and text as the design itself, and that one press downloads no
design but its record's, and none if that's damaged (artwork.stet, card_download.stet). That a card
passes its own record, that its review downloads that design, and that Open puts it on the sheet
are only tested.

**Downloading from a card changes nothing on the sheet, in the gallery or in Recent drafts.** The
compiler checks that downloading never uses the browser's storage (card_download.stet). Every change
to a design, the slider, the nib or a list of cards is stored, so downloading makes none of those.
That the buttons do nothing but download, and that the tool, the selected pairing, Undo and Redo
stay, are only tested.

**A double click or tap on a button does nothing to the paper.** A press on the paper is ignored,
with any tool, if it comes within half a second and 30 pixels of a press that was off the paper or
was itself ignored. Any other press works, so a double click on the paper draws two dots.

- The slider ignores a press by the same rule. If one button's press puts another in its place, Stet
  itself drops the second press.
- The page can't see where a choice in the Nib list is pressed, so that counts as a press anywhere
  within 150 pixels of the one that opened the list.

This is only tested. Each tool is tried with a mouse and a finger, on both sides of the half second
and of the 30 pixels.

**Only the review adds a design to the gallery,** apart from "Put it back". The compiler checks that
only the sheet's review makes a gallery record (app.stet, keepsake.stet). That wouldn't stop code that
forged a record as JSON, so it's also tested that other controls add nothing.

**A design has a gallery card only once it's stored.** If the browser has no room, the page says so,
and the design stays a draft until it's saved again. A card that can't be put back becomes a draft.
This is only tested.

**A pairing is out of place if any of its ink, as drawn, reaches or passes the middle of a
neighboring pairing.** That can happen to ink in the margin when the words grow. Its letters in both
words are then highlighted in their own places, and the review lists them whatever they score. No
ink moves, no score changes, and a flourish into an empty margin isn't out of place. It's proved
that just those letters are marked as out of place (design.stet, marks.stet).

The rule has a limit. It only asks whether the pen's path got as far as that middle. Ink that stops
short can still overlap the next letter, or change places with it, and pass. A harmless flourish
that gets that far is listed, even if it runs above the next letter or that pairing is blank.

**A stroke that's shared among pairings keeps all of its points.** It's proved that its pieces have
every point in order, add points only on the lines between pairings, and meet on those lines
(cutting.stet). Drawing it keeps each point where it was drawn, and loses nothing that was drawn
before (design.stet). Turning the pointer's moves into a stroke is only tested. So is which pairing
gets a piece: ink on a pairing's guide always goes to that pairing.

**A saved design opens as it was saved.** It's proved that any design, written as JSON and read
back, has the same words, pairings, forms, ink, holds and corrections, with the same notch and nib
(saved.stet). That relies on each pairing's ink fitting a record, which is checked whenever the ink
changes: no stroke is empty, and no point is over 32 small letters' heights from the pairing's
middle. The corrections are worked out again on opening, so an older design follows today's rule,
and may differ from its card, which shows it as it was saved. Keeping the record in the browser,
putting it back on the page, and a card's picture are only tested.

**A reload never changes a tab's design,** whether or not it was edited there. This is only tested.

**An unsaved drawing that's replaced, or whose tab is closed, can be opened again as it was,** until
you delete it or 20 newer drafts push it out. Recent drafts holds each tab's latest design, whatever
other tabs do, and a duplicated tab has one of its own. It also holds a design as it was before an
example, "Clear the ink" or Open replaced it, or before new words or another pairing removed any of
its ink. It leaves out blank designs, untouched examples and those in the gallery. One whose save
failed is unsaved. If there's no room for a draft, the page says so.

It's proved that the list shows the newest 20 stored drafts that aren't in the gallery, newest first
and each once. It's also proved that clearing out old drafts picks only those that are in the
gallery or behind those 20 (recent.stet).

That your work is among the stored drafts is only tested, and so is opening it. Each change in a tab
replaces that tab's last draft, and no proof covers that. It's compared with a plain model, in two
tabs that are reloaded, closed and duplicated.

**Changing a word or a form keeps the drawing.** It's proved that after new words or pairings, any
ink is that of an old pairing with the same letters, unchanged and with its hold (design.stet). That
it's kept at all, and stays with its own letters, is only tested. It's proved that choosing another
form keeps the hold, and every stroke and point at its height, unless the ink is an untouched sketch
that isn't held (tile.stet). How far it's stretched sideways isn't proved.

Erasing, undo, sketching and the replay are only tested too, except that "Sketch the rest" is proved
to leave a drawn pairing alone.

## What was decided

- A word has up to 12 letters, from A to Z. Case, accents and spaces are dropped. One letter can
  stand against two at most, so a word that's over twice as long as the other is refused.
- A score measures how near the ink lies to the letter's closest skeleton, and drops if another
  letter's is nearer. Under 75% is weak. It's a rough guide: it can pass a letter that a person
  would stumble on, and many pairs of letters have no sketch that passes. A weak design can still be
  saved.
- Ink in the margin counts toward its letters' scores, which are those of the nearest pairing. So a
  flourish or a dot there can make a good letter weak.
- A correction may cost a clear letter something, down to 75%. So the slider may sit idle on a hard
  pair: a traced k against a c stops changing at 50%.
- A sketch is asked for, and isn't a correction. It fills only blank pairings, and is made again if
  you choose another form before touching it.
- New words keep the ink of the pairings that they share with the old ones. Where a pairing comes up
  twice, ink stays with its own letters if it can, and otherwise takes the first such place that's
  blank. Undo brings back the rest. New words over an untouched example start blank.
- Grabbed ink goes as far as the pointer does, and doesn't jump to it first. Ink that meets the top
  or the bottom of the paper can still slide along it. A drag is dropped if something else, such as
  Undo under another finger, changes the design first.
- Pieces are joined if one ends where the other begins, exactly on the line between their pairings.
  Strokes that cross there each go straight on. The eraser still takes one pairing's piece at a
  time.
- Trim also drops a leftover that's under 0.005 long, which would be painted as a dot.
- A pen or a mouse wins over a finger. When it presses, anywhere on the page, a finger's unfinished
  stroke or erasing is dropped. Among fingers, the first one draws. The tests use a mouse, as they
  have no pen.
- Drawing with a finger leaves the keyboard in a word field, if that's where it was. Keys such as E
  and Ctrl+Z then go to that field.
- Undoing Open brings back the slider and the nib too, and no other Undo moves them. Undo doesn't
  outlast a reload.
- The views widen to show a flourish. The pen stops 20 small letters' heights from the middle.
- The drafts and the gallery stay in this browser. With several tabs open, each has its own design.
  The one that changed last is what a new tab or the next visit finds, unless its draft was deleted.
- A tab that the browser brings back, after a crash or to save memory, looks just like a duplicate.
  So its next change leaves one extra draft. The other way around, two tabs can share one draft if
  one is duplicated while it shows another site, and the browser hasn't kept the page for Back.
- Designs that differ only in their slider or nib are different, as drafts and in the gallery. But
  an example stays untouched until its words, pairings, forms, ink or holds change. Sketching all of
  an example's words yourself gives that same example.
- The eraser, "Clear this one" and Undo edit a tab's design, and leave no extra draft.
- Deleting a draft can't be undone, and leaves the sheet alone. A design that's deleted from the
  gallery is a draft again, the newest, if it's still on any tab's sheet. A tab that's asleep does
  that when it wakes, unless it also slept through the saving, and so takes its draft for deleted.
- A design is announced as added to the gallery only once it's stored.
- The gallery and Recent drafts say how many records couldn't be read, and leave them stored.

## The code

It's all in site/src. A file's tests are in the .tests file beside it, and its longer lemmas in
site/src/proofs. holding.tests tries Hold on the page. paint.tests looks at screenshots, which
site/drivers/screenshots.mjs reads for it. That script also paints the download, with the `chromium`
on the PATH or the one at CHROME_PATH.

| | |
|-|-|
| The rules | words, pairing, ink, correction, tile, keeping, design, recent |
| Reading | alphabet, notation, layout, likeness, reading, marks |
| Proposing | planner, compromise, sketch |
| Reshaping | drag, joining, reshaping, trimming |
| Geometry and files | cutting, frame, nib, artwork, saved, keepsake, opening |
| State | studio, pens, presses, framing, replay, examples |
| Views | app, word_form, toolbar, sheet, lettering, pull_panel, pairing_panel, review, gallery, drafts, cards, card_download |

The page uses Stet's look, icons, dialog, menus, toasts, tooltips, shortcuts and extra/undo. It
leaves out extra/zoomable and extra/gestures, because they pan on a drag, and here a drag draws.
