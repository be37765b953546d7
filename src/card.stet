// Reads a card file. A Card is a job that the printer can do, since any other is refused here.
import ./artwork { Artwork, Pose }
import ./holds { Hold, Holds }
import ./lengths { Dpi, Exact, Side, to_float }
import ./lens { Index, Lens, Plastic }
import ./spacing { Amount, Spacing, Unit }
import ./strips { Strips }
import ./viewer { Viewer }
import ./words { Mistake, Words, lines_of }

type PoseCount = Int where 1 <= it <= 1_000_000

pub type Card {
  pub readonly width: Side,
  pub readonly height: Side,
  pub readonly spacing: Spacing,
  pub readonly dpi: Dpi,
  pub readonly plastic: Plastic,
  pub readonly viewer: Viewer,
  pub readonly poses: List<Pose>,
  pub readonly strips: Strips,
  pub readonly ribs: Size,  // The whole ribs that fit across it.
}
  // The strips are cut for this card's plastic, printer and poses.
  claim @strips.pitch == @spacing.pitch(@dpi)
  claim @strips.holds.by_pose == @poses.map(pose => pose.hold)

  // It has as many whole ribs as its width has room for, and at least one.
  claim @ribs >= 1 and @spacing.fits(@ribs, @width) and not @spacing.fits(@ribs + 1, @width)

// The printer can't give each pose a column under every rib.
pub data Refusal { spacing: Spacing, dpi: Dpi, holds: Holds }

pub fn Refusal.explanation(self) -> Text {
  per_dpi = @spacing.pitch(1)
  needed_dpi = (@holds.slots * per_dpi.ribs).ceil_div(@holds.shortest() * per_dpi.columns)
  shortage = if @holds.are_equal() {
    most_poses = @dpi * per_dpi.columns / per_dpi.ribs
    "has room for {most_poses.with_noun("pose", "poses")}, and not {@holds.by_pose.size}"
  } else {
    (parts, whole) = @holds.share(@holds.shortest())
    "has under a column for its narrowest strip, which is {parts}/{whole} of it"
  }

  "at {@dpi} dpi, a rib of {@spacing.label()} {shortage}. That takes {needed_dpi} dpi or more"
}

// Whether any pose's share of a rib is narrower than one dot.
spec fn is_too_coarse(spacing: Spacing, dpi: Int, holds: [Hold]) -> Bool {
  any hold in holds {
    match spacing.unit {
      :lpi => hold * dpi * 1_000_000 < holds.sum() * spacing.amount.units
      :mm => hold * dpi * spacing.amount.units < holds.sum() * 25_400_000
    }
  }
}

fn strips_for(spacing: Spacing, dpi: Dpi, holds: Holds) -> Strips {
  claim fails == is_too_coarse(spacing, dpi, holds.by_pose)

  Strips(spacing.pitch(dpi), holds) catch _ { fail Refusal { spacing, dpi, holds } }
}

// The lines that a card file has at most one of.
data Settings {
  size: (Side, Side)? = none,
  spacing: Spacing? = none,
  dpi: Dpi? = none,
  lens: Lens? = none,
  viewer: Viewer? = none,
}

pub fn Card.read(text: Str) -> Card {
  var settings = Settings {}, artwork = Artwork()
  for at, line in lines_of(text) {
    var words = Words(line, at + 1)
    if words.is_at_end() { continue }
    keyword = words.name()
    match keyword[..] {
      "size" => set_once(edit settings.size, read_size(edit words), words)
      "ribs" => set_once(edit settings.spacing, read_spacing(edit words), words)
      "printer" => set_once(edit settings.dpi, read_dpi(edit words), words)
      "lens" => set_once(edit settings.lens, read_lens(edit words), words)
      "viewer" => set_once(edit settings.viewer, read_viewer(edit words), words)
      else => artwork.read_line(keyword, edit words)
    }

    words.end()
  }

  Card(settings, artwork.poses())
}

fn Card.new(settings: Settings, take poses: List<Pose>) -> Card {
  // The card has the size, spacing and printer that were given, and its poses in their order.
  claim if succeeds {
    settings.size == (result.width, result.height)
      and settings.spacing == result.spacing
      and settings.dpi == result.dpi
      and identical(result.poses, old poses)
  }

  // A job is only refused if its printer is too coarse, and no such job is accepted.
  claim if settings.spacing is some(given) and settings.dpi is some(printer) {
    if is_too_coarse(given, printer, (old poses).map(pose => pose.hold)) {
      fails
    } else {
      never (fails Refusal)
    }
  }

  (width, height) = settings.size else fail missing("size 100 70")
  spacing = settings.spacing else fail missing("ribs 40 lpi")
  dpi = settings.dpi else fail missing("printer 600 dpi")
  lens = settings.lens else fail missing("lens radius 0.4 thickness 1.05 index 1.56")
  viewer = settings.viewer else Viewer {}
  if poses.is_empty() { fail missing("pose handstand") }
  if PoseCount.of(poses.size) is none { fail mistake("the card has over a million poses") }
  ribs = spacing.ribs_across(width)
  if ribs == 0 { fail mistake("the card is narrower than one rib") }
  strips = strips_for(spacing, dpi, Holds(poses.map(pose => pose.hold)))
  plastic = Plastic(lens, spacing.millimeters()) catch misfit { fail mistake(misfit.message) }
  if viewer.distance < to_float(width) {
    fail mistake("the card is wider than the viewer's distance of {viewer.distance} mm")
  }

  Card { width, height, spacing, dpi, plastic, viewer, poses, strips, ribs }
}

// Returns plastic with the card's lens, and another spacing in the card's unit.
pub fn Card.other_plastic(self, amount: Amount) -> Plastic {
  other = Spacing { amount, unit: @spacing.unit }

  // Anything further off is a number in the wrong unit, and could mean billions of ribs to trace.
  if amount * 2 < @spacing.amount or amount > @spacing.amount * 2 {
    fail mistake("{other.label()} isn't within a factor of 2 of the card's {@spacing.label()}")
  }

  Plastic(@plastic.lens, other.millimeters()) catch misfit {
    fail mistake("at {other.label()}, {misfit.message}")
  }
}

fn mistake(message: Str) -> Mistake { Mistake { line_number: none, message } }

fn missing(example: Str) -> Mistake { mistake("the card needs a line such as '{example}'") }

fn set_once<T>(edit setting: T?, take value: T, words: Words) {
  if setting is not none { fail words.mistake("this was already set above") }
  setting = value
}

fn read_size(edit words: Words) -> (Side, Side) { (read_side(edit words), read_side(edit words)) }

fn read_side(edit words: Words) -> Side {
  words.next("millimeters above 0 and up to 2000, to at most 6 places", lengths.read_side)
}

fn read_spacing(edit words: Words) -> Spacing {
  amount = words.next("a number above 0 and up to 1000, to at most 6 places", word => {
    Amount.of(try Exact.read(word))
  })

  Spacing { amount, unit: words.next("'lpi' or 'mm'", word => Unit.from_name(word)) }
}

fn read_dpi(edit words: Words) -> Dpi {
  dpi = words.next("a whole number from 1 to 10000", word => Dpi.of(try word.to_int()))
  words.keyword("dpi")
  dpi
}

fn read_lens(edit words: Words) -> Lens {
  radius = read_length(edit words, "radius")
  thickness = read_length(edit words, "thickness")
  words.keyword("index")
  index = words.next("a number above 1 and up to 4", word => Index.of(try word.to_float()))
  Lens { radius, thickness, index }
}

fn read_viewer(edit words: Words) -> Viewer {
  distance = read_length(edit words, "distance")
  eye_gap = read_length(edit words, "eyes")
  if 2 * eye_gap > distance {
    fail words.mistake("the distance has to be at least twice the gap between the eyes")
  }

  Viewer { distance, eye_gap }
}

fn read_length(edit words: Words, label: Str) -> F64 {
  words.keyword(label)
  words.positive()
}
