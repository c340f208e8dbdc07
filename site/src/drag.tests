import ./artwork { Artwork }
import ./design { design_of, design_with, holds, line, stroke_counts }
import ./ink { at, map_points }
import ./layout { Forms }
import ./opening { opening_design }
import ./saved { opens_as_it_was_saved }
import ./words { Words }

fn after_drag(design: Design, pull: Pull, tool: Reshaper, path: [Point]) -> Design {
  var drag = Drag(design, pull, tool, path[0])
  for point in path[1..] { drag.go_to(point, pull) }
  drag.after
}

test "the nearest ink within the eraser's circle is grabbed, even between a stroke's points" {
  var design = design_of("m", "w")
  design.draw([at(-200, -900), at(-200, 900)])
  design.draw([at(-50, 0)])
  strokes = design.whole_strokes(0)
  expect grab(strokes, at(-130, 7))?.grip == at(-200, 7)
  expect grab(strokes, at(-120, 7))?.grip == at(-50, 0)
  expect grab(strokes, at(-310, 400))?.grip == at(-200, 400)
  expect grab(strokes, at(-311, 400)) is none
}

test "a moved stroke goes to the pairing that it lands in, whose own ink stays as it was shown" {
  design = opening_design()
  (shown, far) = (design.strokes(9), design.center(2) - design.center(0))
  grip = shown[1][12]
  after = after_drag(design, 9, :move, [grip, at(grip.x + far, grip.y)])
  expect holds(after) == [true, false, true, false] and stroke_counts(after) == [1, 2, 3, 2]
  expect after.strokes(9)
    == [shown[0]] + shown[2..6] + map_points([shown[1]], it => at(it.x + far, it.y)) + shown[6..]
}

test "joined-up writing moves as one, and is shared out as if it were drawn there" {
  (blank, stroke) = (design_of("nun", "unu"), line(at(-800, 0), at(0, 0)))
  var design = copy blank, expected = copy blank
  design.draw(stroke)
  expected.draw(line(at(160, 300), at(960, 300)))
  after = after_drag(design, 0, :move, [at(-700, 0), at(260, 300)])
  expect after.strokes(10) == expected.strokes(0) and holds(after) == [false, true, true]
}

test "a drag that ends where it began changes nothing, even of ink that's out of place" {
  var design = design_of("n", "u")
  design.draw(line(at(1000, -300), at(1000, 300)))
  longer = design.paired_anew(Words.parse("nn", "uu"), [])
  grip = longer.strokes(9)[0][3]
  expect longer.is_out_of_place(0)
  expect after_drag(longer, 9, :move, [grip, at(0, 0)]) != longer
  expect after_drag(longer, 9, :move, [grip, at(0, 0), grip]) == longer
}

test "a bend at a joint keeps it joined, and holds only the pairings that it reaches" {
  var design = design_of("nun", "unu")
  design.sketch_the_rest()
  design.draw(line(at(-1300, -1100), at(1300, -1000)))
  joint = design.strokes_of(1, 9)[2][0]
  after = after_drag(design, 9, :bend, [joint, at(joint.x + 150, joint.y + 200)])
  expect holds(after) == [true, true, false] and after.tiles[2] == design.tiles[2]
  expect after.whole_strokes(9).size == 7 and after.whole_strokes(0).size == 7
  for tile in 0..2 {
    expect after.strokes_of(tile, 9)[..2] == design.strokes_of(tile, 9)[..2]
  }
}

test "trimming goes by the ink that's shown, and holds only the pairing that it cuts" {
  design = opening_design()
  shown = design.strokes(9)
  after = after_drag(design, 9, :trim, [shown[7][30]])
  expect holds(after) == [false, false, false, true] and stroke_counts(after) == [2, 2, 2, 3]
  expect after.strokes(9)[..7] == shown[..7] and after.strokes(9)[7][..20] == shown[7][..20]
  expect after_drag(after, 9, :trim, [shown[7][30]]) == after
}

test "a pairing that's trimmed to nothing is released" {
  var design = design_of("n", "u")
  design.draw(line(at(0, -300), at(0, 300)))
  expect holds(after_drag(design, 0, :trim, [at(0, -300), at(0, 0)])) == [true]
  expect after_drag(design, 0, :trim, [at(0, -300), at(0, 0), at(0, 300)]) == design_of("n", "u")
}

type Step =
  | draw(from: (i8, i8), to: (i8, i8))
  | reshape(tool: Reshaper, point: u16, by: (i8, i8), pull: Pull)

type Session = List<Step> where it.size <= 5

fn on_sheet(place: (i8, i8)) -> Point { at(Int(place.0) * 12, Int(place.1) * 9) }

// The claims are about one call each, and take the places of a stroke's pieces on trust.
test "in any session, a drag leaves the ink that it carried, moves no other, and can be saved" (
  session: Session,
) {
  set_time_limit(120s)
  var design = design_with(Words.parse("nln", "ulu"), [], Forms {})
  design.draw(line(at(-1100, 300), at(1100, -300)))
  for step in session {
    match step {
      :draw(from, to) => design.draw(line(on_sheet(from), on_sheet(to)))
      :reshape(tool, point, by, pull) => {
        points = design.strokes(pull).flatten()
        if points.is_empty() { continue }
        start = points[Int(point) % points.size]
        end = at(start.x + on_sheet(by).x, start.y + on_sheet(by).y)
        var drag = Drag(design, pull, tool, start)
        drag.go_to(end, pull)
        expect_only_its_own_ink_changed(drag, pull)
        design = drag.after
      }
    }
  }

  expect opens_as_it_was_saved(Artwork { design, pull: 0, nib: :fine })
}

fn expect_only_its_own_ink_changed(drag: Drag, pull: Pull) {
  (was, now) = (drag.before.strokes(pull), drag.after.strokes(pull))
  grabbed = drag.grabbed?.whole.stroke else []
  for stroke in was {
    expect now.has(stroke)
      or if drag.tool == :trim {
        stroke.any(point => point.distance_to_line(drag.start, drag.pointer) < 200.0)
      } else {
        stroke.all(point => grabbed.has(point))
      }
  }

  if drag.tool == :trim { return }
  (points, edges) = (Set.of(now.flatten()), drag.after.edges())
  expect drag.carried.all(point => points.has(point) and point.y.abs() <= 1200)
  for stroke in now {
    expect was.has(stroke) or stroke.all(point => drag.carried.has(point) or edges.has(point.x))
  }
}
