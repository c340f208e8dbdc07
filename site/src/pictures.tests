// Looks at what Chromium has painted, which a style sheet can change without changing the markup.
import codec
import test_tabs { BrowserTab, css }
import ./outlines { numbers }

pub port Screenshots {
  // Saves a screenshot of a page of HTML.
  paint(name: Str, html: Str)

  // Gives the red, green and blue bytes of a part of a screenshot, row by row.
  crop(name: Str, left: Int, top: Int, width: Int, height: Int) -> List<u8>
}

// No guide differs this much from the paper in brightness, and solid ink does, by day or by night.
const solid_ink = 170
const faint_ink = 100

// A wash has to differ this much from the paper in red, green or blue, or it's too faint to see.
const visible_wash = 30

// The edge of a thin line can differ this much, by how it lies on the grid of pixels.
const same_shade = 40

type Color = (Int, Int, Int)

// An <svg> as it's painted. `scale` is in pixels to each unit of its drawing.
pub type Picture { width: Int, height: Int, pixels: List<u8>, scale: F64, center_x: F64 }

// Tests run side by side, so each has to give its screenshots a name of their own.
pub fn Picture.new(tab: BrowserTab, selector: Str, name: Str) -> Picture {
  tab.screenshot(name)
  box = tab.bounding_box(css(selector))
  [left, top, width, height] =
    [box.x, box.y, box.width, box.height].map(whole) else panic("a box has four numbers")
  [x, _, across, down] =
    numbers(tab.attribute(css(selector), "viewBox") else "") else panic("that isn't an svg")

  Picture {
    width,
    height,
    pixels: Screenshots.crop(name, left, top, width, height),
    scale: min(box.width / F64(across), box.height / F64(down)),
    center_x: F64(x) + F64(across) / 2.0,
  }
}

// Paints an SVG file on white, where its ink should lie over that of a picture with a thin border.
pub fn Picture.file_in_place(self, file: Str, name: Str) -> Picture {
  view_box = file.split_text("viewBox=\"").list()[1].cut('"').0
  [_, _, across, down] = numbers(view_box) else panic("that isn't a viewBox")
  scale = @scale * F64(@height - 2) / F64(@height)
  Screenshots.paint(name, """
    <body style="margin: 0"><svg width="{@width}" height="{@height}">
    <image x="{-across / 2}" y="{-down / 2}" width="{across}" height="{down}"
      transform="translate({F64(@width) / 2.0} {F64(@height) / 2.0}) scale({scale})"
      href="data:image/svg+xml;base64,{codec.base64(file)}"/>
    </svg>
    """)
  Picture { ..self, pixels: Screenshots.crop(name, 0, 0, @width, @height) }
}

fn whole(number: F64) -> Int { number.round().to_int_clamped() }

fn Picture.column(self, x: Int) -> Int { @width / 2 + whole((F64(x) - @center_x) * @scale) }
fn Picture.row(self, y: Int) -> Int { @height / 2 + whole(F64(y) * @scale) }

fn Picture.color(self, column: Int, row: Int) -> Color {
  at = 3 * (row.clamp(0, @height - 1) * @width + column.clamp(0, @width - 1))
  (Int(@pixels[at]), Int(@pixels[at + 1]), Int(@pixels[at + 2]))
}

// Nothing is drawn this near the top.
fn Picture.paper(self) -> Color { @color(@width / 2, 2) }

fn Picture.contrast(self, column: Int, row: Int) -> Int {
  (brightness(@color(column, row)) - brightness(@paper())).abs()
}

fn brightness(color: Color) -> Int { (3 * color.0 + 6 * color.1 + color.2) / 10 }

// `x` and `y` are in the units of the drawing.
pub fn Picture.has_ink_at(self, x: Int, y: Int) -> Bool {
  @contrast(@column(x), @row(y)) > solid_ink
}

// Two pictures seldom lie alike on the grid of pixels, so a twin may be one pixel off, and fainter.
pub fn Picture.is_half_turn_of(self, other: Picture) -> Bool {
  @has_twins_in(other) and other.has_twins_in(self)
}

// The outermost pixels are left out, since their twins may be just outside the other picture. This
// is false if there's no ink to compare.
fn Picture.has_twins_in(self, other: Picture) -> Bool {
  var has_ink = false
  for row in 1..@height - 1 {
    for column in 1..@width - 1 {
      if @contrast(column, row) <= solid_ink { continue }
      if not other.has_ink_near(other.width - 1 - column, other.height - 1 - row) { return false }
      has_ink = true
    }
  }

  has_ink
}

fn Picture.has_ink_near(self, column: Int, row: Int) -> Bool {
  any across in -1..=1 {
    any down in -1..=1 { @contrast(column + across, row + down) > faint_ink }
  }
}

// Whether most of what's between two places, and as tall as a letter, is in a color of its own.
pub fn Picture.is_washed(self, left: Int, right: Int) -> Bool {
  var counts = Map<Color, Int>()
  for row in @row(-1000)..@row(1000) {
    for column in @column(left)..@column(right) {
      counts.get_or_insert(@color(column, row), 0) += 1
    }
  }

  (red, green, blue) = counts.keys().max_by(color => counts[color]) else panic("that has no width")
  paper = @paper()
  [red - paper.0, green - paper.1, blue - paper.2].any(change => change.abs() >= visible_wash)
}

// By day, the paper and the wash are both as red as white is, so comparing red sees just the ink.
pub fn Picture.has_same_ink_as(self, other: Picture) -> Bool {
  @has_shades_in(other) and other.has_shades_in(self)
}

// No pixel is darker or paler than all those around the same place in the other picture. The rim,
// with its border and its rounded corners, is left out.
fn Picture.has_shades_in(self, other: Picture) -> Bool {
  for row in 5..@height - 5 {
    for column in 5..@width - 5 {
      red = @color(column, row).0
      if red == other.color(column, row).0 { continue }
      near = List.filled_by(9, i => other.color(column + i % 3 - 1, row + i / 3 - 1).0)
      if near.all(it => it > red + same_shade) or near.all(it => it < red - same_shade) {
        return false
      }
    }
  }

  true
}

// Whether every pixel is white, the other picture's darkest color, or a blend of the two.
pub fn Picture.has_only_ink_of(self, other: Picture) -> Bool {
  ink = other.pixels.chunks(3).list().min_by(pixel => pixel[0]) else panic("a picture has pixels")
  @pixels.chunks(3).list().all(pixel => {
    shade = F64(255 - pixel[0]) / F64(255 - ink[0])
    every i in 1..3 {
      (F64(255 - pixel[i]) - shade * F64(255 - ink[i])).abs() <= 4.0
    }
  })
}
