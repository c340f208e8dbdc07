import ./design { design_of }
import ./ink { at }

test "the box holds a flourish on either side, whichever way up it is" {
  expect view_box([[at(-2000, 0), at(500, 1200)]]) == "-2300 -1500 4600 3000"
  expect view_box([[at(100, 100)]], least_half_width: 700) == "-1000 -1200 2000 2400"
}

test "the file has each stroke's outline" {
  file = svg_file("up / dn", [[at(0, -500), at(0, 500)], [at(0, 0)]], :broad)
  expect file.contains(
    `<path d="M54 -542L54 458L-54 542L-54 -458Z"/><path d="M12 -96L96 12L-12 96L-96 -12Z"/>`
  )
  expect file.starts_with(`<svg xmlns="http://www.w3.org/2000/svg" viewBox="-300 -1200 600 2400">`)
}

test "a fine liner's dot is painted, though its outline has no length" {
  file = svg_file("i", [[at(0, -800)]], :fine)
  expect file.contains(`<path d="M0 -800L0 -800L0 -800L0 -800Z"/>`)

  // SVG paints nothing for such a path, unless its ends have caps.
  expect file.contains(`stroke-linecap="round"`)
}

test "a file is named for both words, even if they're the same" {
  for (second, name, title) in [("on", "no-on.svg", "no / on"), ("", "no-no.svg", "no")] {
    file = Artwork { design: design_of("no", second), pull: 0, nib: :fine }.file()
    expect file.name == name and file.text.contains("<title>{title}</title>")
  }
}
