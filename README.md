# Words Both Ways Up

A page for drawing ambigrams: lettering that reads as one word, and as another when it's turned
around. You write in one view, while a second pen writes the same strokes upside down in the other.

It's written in Stet, whose pages are experimental. It has been tried only in Chromium.

    stet run --watch    # serves it at http://127.0.0.1:8080
    stet release        # writes the site to site/dist

## Using it

1. **Type two words,** or one to read both ways. Their letters are paired from opposite ends, and
   sometimes one stands against two. The panel offers other pairings, and other forms of each letter.
2. **Write over the guides,** in either view, with a mouse, a pen or a finger. The wide guide is the
   word that you're looking at, and the dotted one is the other. Every letter is scored as you draw.
   "Sketch the rest" suggests strokes for the blank pairings, which is also the way in by keyboard.
3. **Move the slider** to pull the strokes toward a compromise. What you drew is kept, so moving it
   back undoes the pull.
4. **Check and save.** Weak letters are highlighted first. You can then keep the design in the
   page's gallery, or download it as an SVG file.

P is the pen, E the eraser and G the guides. Ctrl+Z undoes, Ctrl+Shift+Z redoes, and Escape drops a
stroke that's under way. When a word is too wide for the window, a button closes in on one pairing.

## The rules that it keeps

**The two views show the same strokes, a half turn apart.** There's one list of strokes, in whole
numbers. It's proved that turning it gives every stroke a twin, point for point, opposite the
center (ink.stet). That the views draw those lists, with matching outlines, is only tested: in the
middle of a stroke, during a replay, and after random sessions.

**Every letter of both words belongs to one pairing, in order.** It's proved that the pairings of
every design, including one that's read back from storage, spell the first word from the left and
the second from the right, and that each is one letter against one or two (pairing.stet,
design.stet). Reading the words from what was typed, and choosing good pairings, are only tested.

**A correction is kept only if it improves the weaker of the two readings.** Each pairing is
corrected by itself, and a reading is the score of its worst letter on one side. These are proved
for every pairing, whatever correction is proposed (correction.stet):

- At each notch of the slider, its ink is either the same as at the notch before, or has a strictly
  better weaker reading. So more pull never lowers the weaker reading.
- The scores that decide this are those of that very ink, against each of the pairing's letters.
- A correction adds and removes no stroke, and moves no point more than 30% of a small letter's
  height across, or up or down. With the slider at 0 it moves nothing.

That the proposals help, that joined-up writing stays joined, and that the page shows the ink for
the slider's notch, are only tested. So is the score itself, which the proofs take as it comes.

**Weak letters are highlighted before a design is saved.** This is only tested, as are drawing,
erasing, undo, saving and the download.

## What was decided

- A word has up to 12 letters, from A to Z. Case, accents and spaces are dropped. One letter can
  stand against two at most, so a word that's over twice as long as the other is refused.
- A score measures how near the ink lies to the letter's closest skeleton, and drops if another
  letter's is nearer. Under 75% is weak. It's a rough guide: it can pass a letter that a person would
  stumble on, and many pairs of letters have no sketch that passes. A weak design can still be saved.
- A correction may cost the stronger reading something, even enough to make it weak, but never
  brings it down to where the weaker one was.
- A sketch is asked for, and isn't a correction. It fills only blank pairings, and is made again if
  you choose another form before touching it.
- New words keep the ink of the pairings that they share with the old ones. Undo brings back the rest.
- The draft and the gallery stay in this browser. With several tabs open, each has its own design,
  and the one that changed last is what the next visit finds.

## The code

It's all in site/src, and a file's tests are in the .tests file beside it.

| | |
|-|-|
| The rules | words, pairing, ink, correction, tile, design |
| Reading | alphabet, notation, layout, likeness, reading, marks |
| Proposing | planner, compromise, sketch |
| Geometry and files | cutting, frame, nib, artwork, saved, opening |
| State | studio, pens, framing, replay |
| Views | app, word_form, toolbar, sheet, lettering, pull_panel, pairing_panel, review, gallery |

The page uses Stet's look, icons, dialog, menus, toasts, tooltips, shortcuts and extra/undo. It
leaves out extra/zoomable and extra/gestures, because they pan on a drag, and here a drag draws.
