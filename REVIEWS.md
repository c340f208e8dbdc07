# Reviews

## 2027-01-09, of 077b70c

Three bugs, and the first loses unsaved work. Each was seen in the built page, in Chromium, and each
case starts on a first visit.

### Bugs, worst first

**1. Editing in a duplicated tab removes the first tab's draft, so closing that tab loses it.**

- Input: pair love with hate, and press "Sketch the rest", which gives 10 strokes. Duplicate the
  tab, as you might to try a variation. (I used `window.open(location.href)`, which copies a tab's
  session storage as Duplicate does.) In the copy, press "Clear this one". Close the first tab.
- Right answer: Recent drafts has both designs, with 10 strokes and with 7. README.md says that it
  "holds each tab's latest design", and that a drawing whose tab is closed can be opened again. It
  does have both if the second tab is an ordinary new one.
- What it did: the 10-stroke draft went as soon as the copy changed, with no warning, though it was
  still on the first tab's sheet. Reloading that tab didn't list it again. Once both tabs were
  closed, a new one had only the copy's design.

**2. After another tab has been used, a design that's deleted from the gallery isn't a draft again.**

- Input: pair love with hate, sketch the rest, and save it to the gallery. Open a second tab, and
  press dear / idea there. In the first tab, whose sheet still has love / hate, delete its card.
- Right answer: love / hate is in Recent drafts, as it is with one tab. README.md says "A design
  that's deleted from the gallery is a draft again if it's still on the sheet."
- What it did: both lists were empty, even after a reload. The drawing stayed on the sheet, but was
  gone for good once its tab was closed.

**3. A double click on a review's button can draw on the paper behind it.**

- Input: in a window of 1920 by 1200, or 1440 by 1200, pair love with hate, and sketch the rest.
  Press Download on its draft's card, and double-click "Download SVG".
- Right answer: one file, and no other change. The ticket says "Downloading from a card changes
  nothing on the sheet, in the gallery or in Recent drafts."
- What it did: it gave the file, and added a dot to the drawing. The sheet and the draft both went
  from 10 strokes to 11. It happens where the button lies over the paper, which it didn't in seven
  other windows. Undo removes the dot, if you notice it.
- The sheet's own review does it too. At 1400 by 900, press "Check and save" on the opening example,
  and double-click "Keep drawing". The example gains a dot, its e falls from 99% to 96%, and it
  becomes a draft.

### For the owner to decide

README.md gives each of these, so they aren't counted as bugs.

- **Should letters that lie on top of each other pass the review?** Pair z with z, set the slider to
  0%, and draw the guide 0.6 small letters' heights to its left. Change to sz / zs, and sketch the
  rest. The z runs through the s, but they score 100% and 99%, and the review says "It reads both
  ways up". At 0.7 the z is listed as out of place.
- **Should erasing much of a drawing leave a draft?** One sweep of the eraser took 9 of love / hate's
  10 strokes. After a reload, the only draft had the one that was left, and Undo doesn't outlast a
  reload. "Clear the ink" would have kept all 10.
- **Should a draft's Delete offer "Put it back", as the gallery's does?** It's one press, in the same
  row as Download, and can't be undone. A double click or a double tap deletes only one draft.
- **Should a weak design's card download in one press?** It takes two, every time, since its review
  opens first. The ticket doesn't ask for that, but an earlier rule does.

### What else was tried, and held

- About 780 random steps in windows 390, 800 and 1400 pixels wide: all five tools in both views,
  holds, forms, nibs, new words, the slider, Escape, Undo, Redo and reloads. The views stayed a half
  turn apart during each drag, and reshaped ink stayed as it was shown.
- In those sessions, 75 downloads from drafts' cards. Each changed nothing, and had the same name and
  text as the file from opening that design.
- Ctrl+Z with either review open, Escape in a drag that follows typing, and a pen over a finger.
- Accents, capitals, odd spaces, an apostrophe and ø in the words, and twelve letters at 320 pixels.
- Twelve letters against twelve and against six, where no step took a second. With a scribble of
  1,090 pieces, a move, a bend, a trim and a reload each took about a second at most.

Not tried by hand: full storage and damaged records, which have tests, and any other browser.
