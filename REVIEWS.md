# Reviews

The five bugs below are fixed. The owner has settled the seven questions: all of that behavior stays.

## 2027-01-09, of 077b70c

Three bugs, and the first loses unsaved work. Each was seen in the built page, in Chromium, and each
case starts on a first visit.

### Bugs, worst first

**1. Editing in a duplicated tab removes the first tab's draft, so closing that tab loses it.**

- Input: pair love with hate, and press "Sketch the rest", which gives 10 strokes. Duplicate the
  tab, as you might to try a variation. (I used `window.open(location.href)`, which copies a tab's
  session storage as Duplicate does.) In the copy, press "Clear this one". Close the first tab.
- Right answer: Recent drafts has both designs, with 10 strokes and with 7. README.md says that it
  "holds each tab's latest design", and that a drawing whose tab is closed can be opened again. It
  does have both if the second tab is an ordinary new one.
- What it did: the 10-stroke draft went as soon as the copy changed, with no warning, though it was
  still on the first tab's sheet. Reloading that tab didn't list it again. Once both tabs were
  closed, a new one had only the copy's design.

**2. After another tab has been used, a design that's deleted from the gallery isn't a draft again.**

- Input: pair love with hate, sketch the rest, and save it to the gallery. Open a second tab, and
  press dear / idea there. In the first tab, whose sheet still has love / hate, delete its card.
- Right answer: love / hate is in Recent drafts, as it is with one tab. README.md says "A design
  that's deleted from the gallery is a draft again if it's still on the sheet."
- What it did: both lists were empty, even after a reload. The drawing stayed on the sheet, but was
  gone for good once its tab was closed.

**3. A double click on a review's button can draw on the paper behind it.**

- Input: in a window of 1920 by 1200, or 1440 by 1200, pair love with hate, and sketch the rest.
  Press Download on its draft's card, and double-click "Download SVG".
- Right answer: one file, and no other change. The ticket says "Downloading from a card changes
  nothing on the sheet, in the gallery or in Recent drafts."
- What it did: it gave the file, and added a dot to the drawing. The sheet and the draft both went
  from 10 strokes to 11. It happens where the button lies over the paper, which it didn't in seven
  other windows. Undo removes the dot, if you notice it.
- The sheet's own review does it too. At 1400 by 900, press "Check and save" on the opening example,
  and double-click "Keep drawing". The example gains a dot, its e falls from 99% to 96%, and it
  becomes a draft.

### For the owner to decide

README.md gives each of these, so they aren't counted as bugs.

- **Should letters that lie on top of each other pass the review?** Pair z with z, set the slider to
  0%, and draw the guide 0.6 small letters' heights to its left. Change to sz / zs, and sketch the
  rest. The z runs through the s, but they score 100% and 99%, and the review says "It reads both
  ways up". At 0.7 the z is listed as out of place.
- **Should erasing much of a drawing leave a draft?** One sweep of the eraser took 9 of love / hate's
  10 strokes. After a reload, the only draft had the one that was left, and Undo doesn't outlast a
  reload. "Clear the ink" would have kept all 10.
- **Should a draft's Delete offer "Put it back", as the gallery's does?** It's one press, in the same
  row as Download, and can't be undone. A double click or a double tap deletes only one draft.
- **Should a weak design's card download in one press?** It takes two, every time, since its review
  opens first. The ticket doesn't ask for that, but an earlier rule does.

### What else was tried, and held

- About 780 random steps in windows 390, 800 and 1400 pixels wide: all five tools in both views,
  holds, forms, nibs, new words, the slider, Escape, Undo, Redo and reloads. The views stayed a half
  turn apart during each drag, and reshaped ink stayed as it was shown.
- In those sessions, 75 downloads from drafts' cards. Each changed nothing, and had the same name and
  text as the file from opening that design.
- Ctrl+Z with either review open, Escape in a drag that follows typing, and a pen over a finger.
- Accents, capitals, odd spaces, an apostrophe and ø in the words, and twelve letters at 320 pixels.
- Twelve letters against twelve and against six, where no step took a second. With a scribble of
  1,090 pieces, a move, a bend, a trim and a reload each took about a second at most.

Not tried by hand: full storage and damaged records, which have tests, and any other browser.

## 2027-01-09, a second review, of 305e7e6

Two more bugs, numbered on from those above, and the first loses unsaved work. Each was seen in the
built page, in Chromium, and each case starts on a first visit.

### Bugs, worst first

**4. Reloading a tab that hasn't been edited replaces its drawing, and removes that drawing's draft.**

- Input: pair love with hate, and press "Sketch the rest", which gives 10 strokes. Open an ordinary
  new tab, which shows the same drawing, and leave it alone, as you might to compare two versions.
  In the first tab, press "Clear this one", and close that tab. Recent drafts now has both versions,
  with 7 strokes and with 10. Reload the second tab.
- Right answer: its sheet still has 10 strokes, and both drafts stay. README.md says "With several
  tabs open, each has its own design, which a reload keeps", and that a drawing can be opened again
  "until you delete it or 20 newer drafts push it out". Both hold if the second tab's slider was
  moved first.
- What it did: the sheet had 7 strokes, and the 10-stroke draft was gone, with no warning and
  nothing to undo. A new tab didn't have it either. Unlike bug 1, this needs no duplicated tab.
- One tab can lose its sheet too. Sketch love / hate, close the tab, and come back. Delete its
  draft, which "leaves the sheet alone", and reload. The sheet has the opening example. On the visit
  in which it was drawn, the same two steps keep love / hate.

**5. A double click on a card's Open can draw on the design that it opens.**

- Input: in a window of 1400 by 900, save the opening example. Pair love with hate, and sketch the
  rest. Scroll to the foot of the page, and double-click Open on the away / home card.
- Right answer: away / home with its 8 strokes, its y and its h at 97%, and no new draft. README.md
  says "A saved design opens as it was saved."
- What it did: the page jumped to its top, and the second click put a dot in the margin. The y fell
  to 2% and the h to 3%, and that design became a draft. The gallery's card was unchanged, and Undo
  removes the dot.
- It drew a dot in five of six windows: also at 1280 by 900 and 1920 by 1080, and by a double tap at
  390 by 844 and 820 by 1180. A draft's Open does it too. It's like bug 3, but no review is open.

### For the owner to decide

- **Should a flourish into the margin make a good letter weak?** README.md says that one "is fine",
  but that's only about being out of place. Pair z with z, set the slider to 0%, and trace the guide,
  for 100%. Run its foot on by 0.5 small letters' heights, and both letters score 45%, or 4% at 1.0.
  One dot 0.6 past the end of the opening example takes its y from 97% to 10%.
- **Should trying the slider cost the oldest draft?** With 20 drafts, open any but the oldest, and
  move the slider away and back. The oldest is gone for good, and only 19 are listed. For a moment
  there were 20 newer ones, so the rule allows it.
- **Should drawing with a finger take the keyboard out of the word fields?** Type two words, press
  Enter, and draw with a finger. E then adds an e to the word, and Ctrl+Z undoes typing and leaves
  the stroke. A pen does take it out.

### What else was tried, and held

- Storage that's really full, and storage that's blocked. The page warned each time, and announced
  no save. While it was full, a deleted draft came back after a reload.
- Restarting the browser, killing it half a second after a stroke, closing or reloading a tab just
  after a change, and Back to the page after another tab had saved. No drawing was lost.
- Deleting five gallery cards with the same title, and putting them all back. With 132 cards, a
  reload, a stroke and the slider each took about a second at most.
- The keys with the focus on the slider, on Hold, and on a button that had just been disabled or
  removed. A second finger on the slider during a move, a bend, a trim and erasing.
- Drawing in a close-up's turned view, the review on a phone that's held sideways, and forced colors.
- By tests that aren't committed: 24,500 exactly traced guides, of every form and every two forms
  side by side, and none was weak. No skeleton passes as another letter. All 676 sketches of one
  letter against one stay on the paper and in their own pairing.

Not tried: any other browser, or a real pen or touch screen. Those were emulated.
