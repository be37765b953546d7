// Reads the lines of a card file that draw: its colors, layers, poses and shapes.
import vectors { vec2 }
import ./color { Paint }
import ./holds { Hold }
import ./shapes { Placement, Point, Shape }
import ./words { Words }

// Layers can use layers, so without these a few dozen lines could fill any memory.
const max_shapes = 1_000_000
const max_points = 20_000_000

// Its shapes are listed from the bottom one up.
pub data Pose { name: Text, hold: Hold, shapes: List<Shape> }

type Role = layer | pose(Hold)

// A layer or a pose, while the file is being read.
data Drawing { name: Text, role: Role, shapes: List<Shape> = [] }

// New shapes go in the last of the drawings.
pub type Artwork {
  colors: Map<Text, Paint>,
  drawings: List<Drawing>,
  positions: Map<Text, Int>,  // Where each name is in `drawings`.
  shape_count: Int = 0,
  point_count: Int = 0,
}

pub fn Artwork.new() -> Artwork { Artwork { colors: Map(), drawings: [], positions: Map() } }

pub fn Artwork.poses(self) -> List<Pose> {
  @drawings.filter_map(drawing => match drawing.role {
    :pose(hold) => Pose { name: drawing.name, hold, shapes: drawing.shapes }
    :layer => none
  })
}

// Reads the rest of a line that began with `keyword`.
pub fn Artwork.read_line(edit self, keyword: Str, edit words: Words) {
  match keyword {
    "color" => @define_color(edit words)
    "layer" => @start_drawing(edit words, is_pose: false)
    "pose" => @start_drawing(edit words, is_pose: true)
    "use" => @add(@read_use(edit words), words)
    else => @add([@read_shape(keyword, edit words)], words)
  }
}

fn Artwork.define_color(edit self, edit words: Words) {
  name = words.name()
  if Paint.from_hex(name) is not none {
    fail words.mistake("'{name}' is already a color, so it can't be a color's name")
  }

  if @colors.has(name) { fail words.mistake("there's already a color named '{name}'") }
  @colors[name] = @read_paint(edit words)
}

fn Artwork.start_drawing(edit self, edit words: Words, is_pose: Bool) {
  name = words.name()
  if @positions.has(name) {
    fail words.mistake("there's already a layer or pose named '{name}'")
  }

  role: Role = if is_pose { :pose(read_hold(edit words)) } else { :layer }
  if role is :layer and words.eat("hold") { fail words.mistake("only a pose can have a hold") }
  @positions[name] = @drawings.size
  @drawings.push(Drawing { name, role })
}

fn Artwork.add(edit self, take added: List<Shape>, words: Words) {
  if @drawings.is_empty() { fail words.mistake("a shape has to be in a layer or a pose") }
  @shape_count += added.size
  if @shape_count > max_shapes { fail words.mistake("the card has over a million shapes") }
  @point_count += added.sum(shape => shape.points.size)
  if @point_count > max_points {
    fail words.mistake("the card's shapes have over 20 million points")
  }

  @drawings[@drawings.size - 1].shapes.append(added)
}

fn Artwork.read_paint(self, edit words: Words) -> Paint {
  words.next("#rrggbb, #rrggbbaa or a color named above", word => {
    Paint.from_hex(word) else @colors.get(word)
  })
}

fn Artwork.read_shape(self, keyword: Str, edit words: Words) -> Shape {
  match keyword {
    "circle" => {
      paint = @read_paint(edit words)
      center = read_point(edit words)
      Shape(:stroke(words.positive()), [center], paint)
    }
    "rect" => {
      paint = @read_paint(edit words)
      low = read_point(edit words)
      high = low + vec2(words.positive(), words.positive())
      Shape(:polygon, [low, vec2(high.x, low.y), high, vec2(low.x, high.y)], paint)
    }
    "line" => {
      paint = @read_paint(edit words)
      width = words.positive()
      Shape(:stroke(width / 2), read_points(edit words, at_least: 2), paint)
    }
    "polygon" => {
      paint = @read_paint(edit words)
      Shape(:polygon, read_points(edit words, at_least: 3), paint)
    }
    else => fail words.mistake("a line can't begin with '{keyword}'")
  }
}

// Only a finished drawing can be used, so none can contain itself.
fn Artwork.read_use(self, edit words: Words) -> List<Shape> {
  used = words.next<Int>("a layer or pose from above", word => {
    position = try @positions.get(word)
    is_finished = position < @drawings.size - 1
    if is_finished { position } else { none }
  })

  var placement = Placement {}
  if words.eat("at") { placement.at = read_point(edit words) }
  if words.eat("turn") { placement.degrees = words.number() }
  if words.eat("scale") { placement.scale = words.positive() }
  placement.is_mirrored = words.eat("mirror")
  @drawings[used].shapes.map(shape => shape.placed(placement))
}

fn read_hold(edit words: Words) -> Hold {
  if not words.eat("hold") { return 1 }
  words.next("a whole number from 1 to 100", word => Hold.of(try word.to_int()))
}

fn read_point(edit words: Words) -> Point { vec2(words.number(), words.number()) }

fn read_points(edit words: Words, at_least: Int) -> List<Point> {
  var points = List<Point>()
  while points.size < at_least or not words.is_at_end() { points.push(read_point(edit words)) }
  points
}
