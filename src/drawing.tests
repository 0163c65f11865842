// Reads an SVG picture back as shapes at their places on the page. It refuses any element or
// attribute that it doesn't know, since that might move or hide something.
import html
import ./font

pub data Point { x: Int, y: Int }

// `layer` is a shape's place in the order of painting.
pub data Rect { corner: Point, width: Int, height: Int, fill: Text, is_ruled: Bool, layer: Int }

pub data Disc { center: Point, radius: Int }

pub data Writing {
  at: Point,
  anchor: Text,
  words: Text,
  size: Int,
  is_bold: Bool,
  fill: Text,
  layer: Int,
}

pub data Drawing {
  width: Int = 0,
  height: Int = 0,
  style: Text = "",
  rects: List<Rect> = [],
  writings: List<Writing> = [],
  discs: List<Disc> = [],
  strokes: List<(Point, Point)> = [],
}

pub fn Rect.has(self, point: Point) -> Bool {
  0 < point.x - @corner.x < @width and 0 < point.y - @corner.y < @height
}

const known_attributes: List<Text> = (
  "xmlns viewbox transform x y width height rx cx cy r d fill fill-opacity stroke stroke-width "
    + "font-family font-size font-weight text-anchor"
).words().map(word => "{word}")

fn whole_numbers(text: Str) -> List<Int> {
  text.words().map(word => word.to_int() else panic("it isn't a whole number"))
}

// An attribute that's left out is 0.
fn number(tag: html.Tag, name: Str) -> Int { whole_numbers(tag.get(name) else "0")[0] }

fn Point.moved(self, x: Int, y: Int) -> Point { Point { x: @x + x, y: @y + y } }

fn origin_of(tag: html.Tag, outer: Point) -> Point {
  transform = tag.get("transform") else return outer
  [x, y] = whole_numbers(transform.trim_prefix("translate(").trim_suffix(")"))
    else panic("it isn't a translation")
  outer.moved(x, y)
}

// An element that hasn't been closed yet.
type Open { name: Text, origin: Point, fill: Text }

pub fn read(svg: Str) -> Drawing {
  var drawing = Drawing {}
  var open: List<Open> = [Open { name: "", origin: Point { x: 0, y: 0 }, fill: "black" }]
  for layer, token in html.tokens(svg) {
    outer = open[open.size - 1]
    match token {
      :start(tag) => {
        expect tag.attributes.all(((name, _)) => known_attributes.has(name))
        origin = origin_of(tag, outer.origin)
        inner = Open { name: tag.name, origin, fill: tag.get("fill") else outer.fill }
        drawing.add(tag, inner, layer)
        if not tag.is_self_closing { open.push(inner) }
      }
      :end(name) => expect open.pop()?.name == name
      :text(words) => if outer.name == "text" {
        drawing.writings[drawing.writings.size - 1].words += words
      } else if outer.name == "style" {
        drawing.style += words
      } else {
        expect words.is_blank() or outer.name == "title"
      }
      :comment(_) => panic("a comment could hide an answer")
    }
  }

  expect open.size == 1
  drawing.writings.retain(writing => not writing.words.is_empty())
  drawing
}

fn Drawing.add(edit self, tag: html.Tag, element: Open, layer: Int) {
  at = element.origin.moved(number(tag, "x"), number(tag, "y"))
  width = number(tag, "width")
  height = number(tag, "height")
  match tag.name {
    "g" | "title" | "style" => {}
    "svg" => {
      expect tag.get("viewbox") == "0 0 {width} {height}"
      @width = width
      @height = height
    }
    "rect" => {
      is_ruled = tag.get("stroke") is not none
      @rects.push(Rect { corner: at, width, height, fill: element.fill, is_ruled, layer })
    }
    "text" => @writings.push(Writing {
      at,
      anchor: tag.get("text-anchor") else "start",
      words: "",
      size: number(tag, "font-size"),
      is_bold: tag.get("font-weight") is not none,
      fill: element.fill,
      layer,
    })
    "circle" => @discs.push(Disc {
      center: at.moved(number(tag, "cx"), number(tag, "cy")),
      radius: number(tag, "r"),
    })
    "path" => {
      [x, y, end_x, end_y] = whole_numbers(
        (tag.get("d") else "").trim_prefix("M").replace("L", " ")
      ) else panic("it isn't one straight line")
      @strokes.push((at.moved(x, y), at.moved(end_x, end_y)))
    }
    else => panic("the element is unknown")
  }
}

// Returns the words of each writing, in the order of painting.
pub fn Drawing.texts(self) -> List<Text> { @writings.map(writing => writing.words) }

// Returns the writing in reading order: from the top down, and then from left to right.
pub fn Drawing.writing_where(self, is_wanted: fn(Point) -> Bool) -> List<Writing> {
  @writings
    .filter(writing => is_wanted(writing.at))
    .sorted_by(writing => (writing.at.y, writing.at.x))
}

fn Drawing.disc_at(self, point: Point) -> Disc? {
  @discs.first_where(disc => (disc.center.x - point.x).abs() + (disc.center.y - point.y).abs() < 10)
}

pub fn Drawing.is_on_disc(self, point: Point) -> Bool { @disc_at(point) is not none }

// White figures would vanish wherever they ran off their disc.
pub fn Drawing.expect_within_disc(self, writing: Writing) {
  disc = @disc_at(writing.at) else panic("it's on no disc")
  patch = writing.patch()
  expect disc.center.x - disc.radius < patch.left and patch.right < disc.center.x + disc.radius
}

const border = 36

// The part of the page that some words take up.
type Patch { left: Int, right: Int, top: Int, bottom: Int }

fn Writing.patch(self) -> Patch {
  width = font.width(@words, @size, @is_bold)
  left = match @anchor {
    "start" => @at.x
    "middle" => @at.x - width / 2
    "end" => @at.x - width
    else => panic("the anchor is unknown")
  }

  top = @at.y - @size * 3 / 4
  Patch { left, right: left + width, top, bottom: top + @size }
}

// Even in a wide font, no words run into others, or into the border at either side.
fn Drawing.expect_room_for_words(self) {
  patches = @writings.map(writing => writing.patch()).sorted_by(patch => patch.top)
  for at, patch in patches {
    expect border <= patch.left and patch.right <= @width - border
    for lower in patches[at + 1..] {
      if lower.top >= patch.bottom { break }
      expect patch.right <= lower.left or lower.right <= patch.left
    }
  }
}

const sheet_height = 1123  // That's A4, at 96 pixels to the inch.

// Cuts the drawing into sheets, having seen that all but the background is inside some sheet's
// border. Each sheet's shapes are measured from its own corner.
pub fn Drawing.sheets(self) -> List<Drawing> {
  expect @width == 794 and @height > 0 and @height % sheet_height == 0
  ground = @rects[0]
  expect ground.corner == Point { x: 0, y: 0 } and ground.fill == "white"
  expect (ground.width, ground.height) == (@width, @height)

  blank = Drawing {
    width: @width,
    height: sheet_height,
    rects: [Rect { ..ground, height: sheet_height }],
  }

  var sheets = List.filled(@height / sheet_height, blank)
  for rect in @rects[1..] {
    at = @sheet_of(rect.corner, rect.corner.moved(rect.width, rect.height))
    sheets[at].rects.push(Rect { ..rect, corner: rect.corner.on_sheet() })
  }

  for writing in @writings {
    patch = writing.patch()
    at = @sheet_of(Point { x: patch.left, y: patch.top }, Point { x: patch.right, y: patch.bottom })
    sheets[at].writings.push(Writing { ..writing, at: writing.at.on_sheet() })
  }

  for Disc { center, radius } in @discs {
    at = @sheet_of(center.moved(-radius, -radius), center.moved(radius, radius))
    sheets[at].discs.push(Disc { center: center.on_sheet(), radius })
  }

  for (from, to) in @strokes {
    sheets[@sheet_of(from, to)].strokes.push((from.on_sheet(), to.on_sheet()))
  }

  sheets
}

fn Point.on_sheet(self) -> Point { Point { x: @x, y: @y % sheet_height } }

// Returns the one sheet that has both these corners of a shape inside its border.
fn Drawing.sheet_of(self, one: Point, other: Point) -> Int {
  expect one.y / sheet_height == other.y / sheet_height
  for point in [one.on_sheet(), other.on_sheet()] {
    expect border <= point.x <= @width - border and border <= point.y <= sheet_height - border
  }

  one.y / sheet_height
}

// The only style is the paper's, since any other might move or hide something.
pub fn Drawing.expect_a4_paper(self) { expect @style == `@page { size: A4; margin: 0 }` }

// No writing starts in the page's margins, or is under a later shape or in its background's color.
pub fn Drawing.expect_legible(self) {
  @expect_room_for_words()
  for writing in @writings {
    expect 50 <= writing.at.x <= @width - 50 and 50 <= writing.at.y <= @height - 50
    expect writing.size >= 11 and writing.fill != "none"
    ground = @rects.last_where(rect => rect.fill != "none" and rect.has(writing.at))
      else panic("the page has no background")
    expect ground.layer < writing.layer and (ground.fill != writing.fill or @is_on_disc(writing.at))
  }
}

test "a shape is placed by all the groups around it" {
  drawing = read("""
    <svg width="90" height="80" viewBox="0 0 90 80" fill="red"><g transform="translate(10 20)">
    <g transform='translate(1 2)'><text x="3" y="4" font-size="12">A &amp; B</text></g>
    <path d="M0 5L6 0"/></g></svg>
    """)
  expect drawing.writings is [Writing { words: "A & B", fill: "red", .. }]
  expect drawing.writings[0].at == Point { x: 14, y: 26 }
  expect drawing.strokes == [(Point { x: 10, y: 25 }, Point { x: 16, y: 20 })]
}
