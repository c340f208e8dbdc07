// One of the two views of the sheet. Either can be drawn on.
import ./frame { Frame }
import ./ink { Side, seen_from, tool_radius, x_seen_from }
import ./lettering { Highlight, LetterBox, Lettering }
import ./marks { Mark, marks }
import ./nib { centerline }
import ./pens { Hand }
import ./presses
import ./studio
import ./toolbar
import ./words { spelling }

pub view Sheet(side: Side, frame: Frame) {
  live word = spelling(studio.design.words.read_from(side))
  live letters = marks(pens.design, pens.readings, side)

  fn hand_at(event: PointerEvent) -> Hand {
    Hand { side, at: frame.point_at(side, event.x / event.width, event.y / event.height) }
  }

  <section class="sheet {side.name}" aria-label={title(side)}>
    <header>
      <h2>"{title(side)} " <b>{@word}</b></h2>
      if studio.design.is_blank() and not pens.is_down { <p class="hint">{hint(side)}</p> }
    </header>
    <svg
      class="paper"
      viewBox={frame.view_box(side)}
      role="img"
      aria-label="Paper for drawing “{@word}”"
      data-notes-presses=""
      on.pointerdown={
        presses.note(:paper, event)
        if not presses.is_latest_ignored and event.button == 0 {
          pens.press(event.id, hand_at(event), event.touch)
        }
      }
      on.pointermove={pens.move(event.id, hand_at(event))}
      on.pointerup={pens.lift(event.id, hand_at(event))}
      on.pointercancel={pens.cancel(event.id)}
      on.pointerleave={pens.leave()}
    >
      for i, letter in @letters key i {
        if letter.verdict == :weak or letter.is_out_of_place {
          <Highlight left={letter.left} right={letter.right}/>
        }
      }
      for i, tile in pens.design.tiles key i {
        if tile.is_held {
          center = x_seen_from(side, pens.design.center(i))
          half_width = tile.layout().half_width
          <Hold left={center - half_width} right={center + half_width}/>
        }
      }
      if toolbar.shows_guides {
        <Ruling side={side} frame={frame}/>
        <Guide of={side.other()} side={side}/>
        <Guide of={side} side={side}/>
        <AsDrawn side={side}/>
      }
      if not pens.grabbed.is_empty() {
        <path class="grabbed" d={centerline(seen_from(side, [pens.grabbed]))}/>
      }
      <Lettering strokes={seen_from(side, pens.strokes)} nib={studio.nib}/>
      if pens.hand_shown is some(hand) { <Pen hand={hand} side={side}/> }
    </svg>
    <Scores letters={@letters} side={side} frame={frame}/>
  </section>
}

pub table title(side: Side) -> Str {
  :upright => "This way up"
  :turned  => "Turned around"
}

// Each score sits under its letter, as far as there's room.
view Scores(letters: [Mark], side: Side, frame: Frame) {
  live spare = max(frame.half_width - studio.design.half_width(), 0)

  <div class="scores" style.--count={letters.size} style.--half={letters.size.ceil_div(2)}>
    <span style.flex-grow={@spare}></span>
    for i, letter in letters key i {
      hold = if pens.design.tiles[letter.tile].is_held { ", held" } else { "" }
      <button
        class="plain score is-{letter.verdict.name}"
        class.is-out-of-place={letter.is_out_of_place}
        style.flex-grow={letter.right - letter.left}
        aria-pressed={letter.tile == studio.selected}
        aria-label="Letter {i + 1} of the {side.name} word, {letter.reading.letter.name}, {letter.remark()}{hold}"
        on.click={studio.select(letter.tile)}
      >
        <b>{letter.reading.letter.name}</b>
        " "
        <span>{letter.score_text()}</span>
      </button>
    }
    <span style.flex-grow={@spare}></span>
  </div>
}

table hint(side: Side) -> Str {
  :upright => "Write over the guides"
  :turned  => "or here, if it's easier"
}

view Ruling(side: Side, frame: Frame) {
  live half_width = studio.design.half_width()
  live edges = [-@half_width] + studio.design.edges() + [@half_width]

  <g class="ruling">
    for y in [-500, 500] { <path d="M{frame.left(side)} {y}h{2 * frame.half_width}"/> }
    for i, edge in @edges key i {
      <path class="edge" d="M{x_seen_from(side, edge)} -1100v2200"/>
    }
  </g>
}

// A held pairing is boxed in, with a padlock in the corner. The box shows however small that gets.
view Hold(left: Int, right: Int) {
  <g class="held">
    <LetterBox left={left} right={right}/>
    <g transform="translate({left + 50} -1060) scale(9)">
      <path class="shackle" d="M5 10V7a5 5 0 0 1 10 0v3"/>
      <path class="lock" d="M2 10h16v12H2Z"/>
    </g>
  </g>
}

// The skeletons of one word, as they look from a side, which may be upside down.
view Guide(of: Side, side: Side) {
  <path
    class="guide of-{of.name}"
    class.inverted={of != side}
    d={centerline(seen_from(side, studio.design.guide(of)))}
  />
}

// A faint line shows where the pen went, wherever a correction has moved the ink away.
view AsDrawn(side: Side) {
  <path class="as-drawn" d={centerline(seen_from(side, pens.design.strokes(0)))}/>
}

// The pen in the other view is upside down, as it would be in the hand of someone across the table.
view Pen(hand: Hand, side: Side) {
  live tip = hand.at.seen_from(side)

  <g
    class="pen"
    transform="translate({@tip.x} {@tip.y}) rotate({if hand.side == side { 35 } else { 215 }})"
  >
    if pens.tool_shown == :pen {
      <path class="holder" d="M-48 -270L-60 -720Q0 -790 60 -720L48 -270Z"/>
      <path class="steel" d="M0 0Q-20 -110 -66 -170L-44 -270H44L66 -170Q20 -110 0 0ZM0 0V-160"/>
    } else {
      <circle class={pens.tool_shown.name} r={tool_radius}/>
    }
  </g>
}
