import ./card_files { CardFile, traffic_light }
import ./rig { Rig }

type Millimeters = Int where 2 <= it <= 200
type Tenths = Int where 0 <= it <= 15_000
type Millionths = Int where 0 <= it <= 999_999

data Job {
  width: Millimeters,
  height: Millimeters,
  wobble: Millionths,
  is_lpi: Bool,
  spare_dpi: u8,
  farther: u8,
  bleed: Bleed,
}

fn Job.card(self) -> Card {
  CardFile {
    width: F64(@width),
    height: F64(@height),
    ribs: if @is_lpi { "40.{@wobble} lpi" } else { "1.{@wobble} mm" },
    dpi: 50 + 5 * Int(@spare_dpi),
    lens: "radius 1 thickness 2.4 index 1.57",
    viewer: "distance {200 + Int(@farther)} eyes 63",
    drawing: "pose only",
  }.card()
}

fn Job.refusal(self, width: Side, height: Side) -> NoRoom? {
  card = @card()
  _ = Layout(card, Paper { width, height }, @bleed) catch no_room { return no_room }
  none
}

fn Job.least_paper(self) -> NoRoom { @refusal(1, 1) else panic("a frame takes 10 mm") }

fn tenths(count: Int) -> Exact { Exact.units(count * 100_000) }

test "a refusal names the least paper that will do" (job: Job) {
  least = job.least_paper()
  (width, height) = (tenths(10 * least.width), tenths(10 * least.height))
  expect job.refusal(width, height) is none
  expect job.refusal(width - 1, height) == least and job.refusal(width, height - 1) == least
}

// The model adds ribs until they span a copy, and then copies until the frame is full.
test "the copies repeat at the preview's ribs" (job: Job, wider: Tenths, higher: Tenths) {
  card = job.card()
  least = job.least_paper()
  paper = Paper {
    width: tenths(10 * least.width + wider),
    height: tenths(10 * least.height + higher),
  }

  layout = Layout(card, paper, job.bleed)

  rig = Rig(card, card.ribs, layout.print.width(), card.plastic)
  rib = rig.plastic.rib_width / rig.column_width
  wide = F64(layout.print.width() + 2 * layout.margin)
  var ribs = 1.0, across = 1
  while ribs * rib < wide { ribs += 1 }
  while F64(across) * ribs * rib + wide <= F64(layout.width - 2 * layout.frame) { across += 1 }
  expect layout.lefts.size == across

  group = F64(across - 1) * ribs * rib + F64(card.ribs) * card.plastic.rib_width / rig.column_width
  for at, left in layout.lefts {
    expect F64(left).is_near((F64(layout.width) - group) / 2 + F64(at) * ribs * rib, 0.500001)
  }

  high = layout.print.height() + 2 * layout.margin
  above = layout.tops[0] - layout.margin - layout.frame
  below = layout.height - 2 * layout.frame - above - layout.tops.size * high
  expect 0 <= below <= above <= below + 1 and above + below < high
  for at, top in layout.tops { expect top == layout.tops[0] + at * high }
}

// The repeat is 56 ribs of 6.3363 dots, or 354.8, and a copy is 354 dots wide.
test "a copy that's a fraction of a dot too many is left out" {
  card = CardFile { ..traffic_light, dpi: 254 }.card()
  expect Layout(card, Paper { width: 80.8, height: 30 }, 2).lefts == [277]
  expect Layout(card, Paper { width: 80.9, height: 30 }, 2).lefts == [100, 455]
}
