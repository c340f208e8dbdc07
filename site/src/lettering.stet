// Draws finished ink, inside an <svg>.
import ./ink { Stroke }
import ./nib { Nib, outline }

// Only the color is left to the style sheet, so that a test can hold the download to the rest.
pub view Lettering(strokes: [Stroke], nib: Nib) {
  <g class="ink" stroke-width={nib.thickness} stroke-linejoin="round" stroke-linecap="round">
    for i, stroke in strokes key i { <Ribbon stroke={stroke} nib={nib}/> }
  </g>
}

// Each stroke is a view of its own, so that only the one that's growing is outlined again.
view Ribbon(stroke: Stroke, nib: Nib) {
  <path d={outline(stroke, nib)}/>
}

// The wash behind a letter that's weak or out of place.
pub view Highlight(left: Int, right: Int) {
  <LetterBox class="highlight" left={left} right={right}/>
}

// A box around the letters between two places, which stands a little apart from the next.
pub view LetterBox(left: Int, right: Int, ...rect) {
  <rect x={left + 20} y="-1100" width={right - left - 40} height="2200" rx="90" .../>
}
