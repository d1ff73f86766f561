// Reads the file in which the potter describes her pot and her stamps. README.md has its format.
import vectors { vec2 }
import ./layouts { Layout, OwnRing, Permit, Stretch }
import ./lengths { Extent, Length, millimeter }
import ./pots { Pot, Spacing, Stamp, Symmetry, Turn }
import ./shapes { Shape, Stock }
import ./walls { Measurement, Profile, Wall }

// `lines` is empty if the mistake is something that the whole file lacks.
pub data Mistake { lines: List<Int>, message: Text }

pub fn Mistake.describe(self) -> Text {
  if @lines.is_empty() { return @message }
  @lines.sorted().map(number => "line {number}").join(", ") + ": {@message}"
}

type BadLine { message: Text }

// How a line measures its places: up from the table, or along the wall from the foot.
type Measure = height | along

// A line of the layout, as it's written. It may come before the points and the stamps that it
// needs.
type Request =
  | plain(WrittenStretch)
  | only(stamp: Text, WrittenStretch)
  | ring(stamp: Text, WrittenPlace, count: Int?)

data WrittenPlace { measure: Measure, place: Size }
data WrittenStretch { measure: Measure, from: Size, to: Size }

// What the lines so far have said.
type Reading {
  name: Text = "Pot",
  spacing: Spacing = Spacing {},
  settings_given: Set<Text> = Set(),
  measurements: List<Measurement> = [],
  drawn_shapes: Map<Text, Shape> = Map(),
  stamps: List<Stamp> = [],
  requests: Map<Int, Request> = Map(),  // by their lines
}

pub fn parse(text: Str) -> Pot {
  var reading = Reading {}
  for index, line in text.trim_prefix("\u{feff}").lines() {
    (content, _) = line.cut('#')
    reading.add_line(index + 1, content.words().list()) catch e {
      fail Mistake { lines: [index + 1], message: e.message }
    }
  }

  profile = Profile.of(reading.measurements)
    else fail Mistake { lines: [], message: "the pot needs at least two `point` lines" }
  if reading.stamps.is_empty() {
    fail Mistake { lines: [], message: "the pot needs at least one `stamp` line" }
  }

  wall = Wall(profile)
  layout = layout_of(reading.requests, wall, reading.stamps)
  Pot { name: reading.name, wall, stamps: reading.stamps, spacing: reading.spacing, layout }
}

fn Reading.add_line(edit self, line: Int, words: [Str]) {
  keyword = words.first() else return
  if keyword is "name" | "symmetry" | "gap" | "margin" {
    if @settings_given.has(keyword) { fail BadLine { message: "`{keyword}` is given twice" } }
    @settings_given.add(keyword)
  }

  match words {
    ["name", _, ..] => @name = words[1..].join(" ")
    ["symmetry", number] => @spacing.symmetry = parse_symmetry(number)
    ["gap", length] => @spacing.gap = parse_length("the gap", length)
    ["margin", length] => @spacing.margin = parse_length("the margin", length)
    ["point", height, diameter] => @add_point(height, diameter, false)
    ["point", height, diameter, "corner"] => @add_point(height, diameter, true)
    ["shape", name, _, _, _, ..] => @add_shape(name, words[2..])
    ["stamp", name, shape, size, ..] => @add_stamp(name, shape, size, words[4..])
    ["plain", from, to] => @requests[line] = :plain(parse_stretch(:height, from, to))
    ["plain", "along", from, to] => @requests[line] = :plain(parse_stretch(:along, from, to))
    ["only", stamp, from, to] => @requests[line] = :only(stamp, parse_stretch(:height, from, to))
    ["only", stamp, "along", from, to] =>
      @requests[line] = :only(stamp, parse_stretch(:along, from, to))
    ["ring", stamp, place] => @requests[line] = parse_ring(stamp, :height, place, none)
    ["ring", stamp, "along", place] => @requests[line] = parse_ring(stamp, :along, place, none)
    ["ring", stamp, place, "count", count] =>
      @requests[line] = parse_ring(stamp, :height, place, count)
    ["ring", stamp, "along", place, "count", count] =>
      @requests[line] = parse_ring(stamp, :along, place, count)
    else => fail BadLine { message: "expected {expected_form(keyword)}" }
  }
}

table expected_form(keyword: Str) -> Str {
  "name"     => "`name WORDS`"
  "symmetry" => "`symmetry NUMBER`"
  "gap"      => "`gap MM`"
  "margin"   => "`margin MM`"
  "point"    => "`point HEIGHT DIAMETER`, and then `corner` or nothing"
  "shape"    => "`shape NAME X,Y X,Y X,Y ...`"
  "stamp"    => "`stamp NAME SHAPE WIDTHxHEIGHT`, and then `depth MM`, `turn DEGREES`, both or neither"
  "plain"    => "`plain FROM TO` or `plain along FROM TO`"
  "ring"     => "`ring STAMP PLACE` or `ring STAMP along PLACE`, and then `count N` or nothing"
  "only"     => "`only STAMP FROM TO` or `only STAMP along FROM TO`"
  else       => "name, symmetry, gap, margin, point, shape, stamp, plain, ring or only"
}

fn Reading.add_point(edit self, height: Str, diameter: Str, is_corner: Bool) {
  measurement = Measurement {
    height: parse_length("the height", height),
    diameter: parse_extent("the diameter", diameter),
    is_corner,
  }

  if @measurements.last() is some(below) and below.height >= measurement.height {
    fail BadLine { message: "each point has to be higher than the one before" }
  }

  @measurements.push(measurement)
}

fn Reading.add_shape(edit self, name: Str, corners: [Str]) {
  if @shape_named(name) is not none { fail BadLine { message: "there's already a shape {name}" } }
  outline = corners.map(corner => {
    parse_corner(corner)
      else fail BadLine { message: "expected a corner such as 3,4.5, not {corner}" }
  })

  @drawn_shapes[name] = Shape.of([outline]) catch flaw { fail BadLine { message: flaw.message } }
}

fn Reading.shape_named(self, name: Str) -> Shape? {
  if Stock.from_name(name) is some(stock) { stock.shape() } else { @drawn_shapes.get(name) }
}

fn Reading.add_stamp(edit self, name: Str, shape_name: Str, size: Str, rest: [Str]) {
  (depth, turn) = parse_depth_and_turn(rest)
  if @stamps.any(stamp => stamp.name == name) {
    fail BadLine { message: "there's already a stamp {name}" }
  }

  shape = @shape_named(shape_name) else {
    stock = Stock.all.map(each => each.name).join(", ")
    fail BadLine { message: "{shape_name} isn't an earlier `shape`, or one of {stock}" }
  }

  (width, some(height)) = size.cut('x')
    else fail BadLine { message: "expected a size such as 12x18, not {size}" }
  @stamps.push(Stamp {
    name,
    shape,
    width: parse_extent("the width", width),
    height: parse_extent("the height", height),
    depth,
    turn,
  })
}

fn parse_depth_and_turn(words: [Str]) -> (Length, Turn) {
  match words {
    [] => (pots.default_depth, 0)
    ["depth", depth] => (parse_length("the depth", depth), 0)
    ["turn", turn] => (pots.default_depth, parse_turn(turn))
    ["depth", depth, "turn", turn] | ["turn", turn, "depth", depth] =>
      (parse_length("the depth", depth), parse_turn(turn))
    else => fail BadLine { message: "expected {expected_form("stamp")}" }
  }
}

fn parse_turn(text: Str) -> Turn {
  if text.to_int() is some(number) and Turn.of(number) is some(turn) { return turn }
  fail BadLine { message: "the turn has to be a whole number from -180 to 180, not {text}" }
}

fn layout_of(requests: Map<Int, Request>, wall: Wall, stamps: [Stamp]) -> Layout {
  var layout = Layout {}
  for line, request in requests {
    match request {
      :plain(written) => layout.plain.push(written.stretch(wall, line))
      :only(name, written) => layout.only.push(Permit {
        stamp: find_stamp(stamps, name, line),
        stretch: written.stretch(wall, line),
      })
      :ring(name, written, count) => layout.rings.push(OwnRing {
        line,
        stamp: find_stamp(stamps, name, line),
        center: written.center(wall, line),
        count,
      })
    }
  }

  layout.rings.sort_by(own => own.center)
  layout
}

fn find_stamp(stamps: [Stamp], name: Str, line: Int) -> Size {
  stamps.find_where(stamp => stamp.name == name)
    else fail Mistake { lines: [line], message: "there's no stamp {name}" }
}

fn Measure.distance(self, wall: Wall, place: Size) -> Size {
  match self {
    :height => wall.distance_at(place)
    :along => place
  }
}

fn WrittenStretch.stretch(self, wall: Wall, line: Int) -> Stretch {
  Stretch { line, from: @measure.distance(wall, @from), to: @measure.distance(wall, @to) }
}

// Returns the nearest whole millimeter along the wall, or the lower on a tie.
fn WrittenPlace.center(self, wall: Wall, line: Int) -> Size {
  lip = match @measure {
    :height => Int(wall.lip().height)
    :along => wall.length
  }

  if @place > lip {
    message = "the ring is past the lip, which is at {@measure.name} {lengths.rounded(lip)}"
    fail Mistake { lines: [line], message }
  }

  (@measure.distance(wall, @place) + millimeter / 2 - 1) / millimeter * millimeter
}

fn parse_ring(stamp: Str, measure: Measure, place: Str, count: Str?) -> Request {
  :ring(
    stamp,
    WrittenPlace { measure, place: parse_place(place) },
    count.map(text => parse_count(text)),
  )
}

fn parse_count(text: Str) -> Int {
  if text.to_int() is some(count) and count > 0 { return count }
  fail BadLine { message: "the count has to be a whole number above 0, not {text}" }
}

fn parse_stretch(measure: Measure, from: Str, to: Str) -> WrittenStretch {
  written = WrittenStretch { measure, from: parse_place(from), to: parse_place(to) }
  if written.from >= written.to {
    fail BadLine { message: "FROM has to be below TO, but {from} isn't below {to}" }
  }

  written
}

fn parse_place(text: Str) -> Size {
  lengths.parse_place(text)
    else fail BadLine { message: "a place has to be 0 or more millimeters, not {text}" }
}

fn parse_corner(text: Str) -> shapes.Point? {
  (x, y) = text.cut(',')
  corner = vec2(try x.to_float(), try (try y).to_float())
  if corner.is_finite() { corner } else { none }
}

fn parse_symmetry(text: Str) -> Symmetry {
  if text.to_int() is some(number) and Symmetry.of(number) is some(symmetry) { return symmetry }
  fail BadLine { message: "the symmetry has to be a whole number from 1 to {pots.most_symmetry}" }
}

fn parse_length(what: Str, text: Str) -> Length {
  lengths.parse(text) else fail out_of_range(what, 0, text)
}

fn parse_extent(what: Str, text: Str) -> Extent {
  if lengths.parse(text) is some(length) and Extent.of(length) is some(extent) { return extent }
  fail out_of_range(what, 1, text)
}

fn out_of_range(what: Str, least: Int, text: Str) -> BadLine {
  most = lengths.longest / millimeter
  BadLine { message: "{what} has to be from {least} to {most} millimeters, not {text}" }
}
