// These tests lay one piece of plastic on the first copy, as the preview does on a single card, and
// trace rays through it to the rest of the paper.
import ./card_files { CardFile, traffic_light }
import ./color { Light }
import ./layout { Bleed, Paper }
import ./lengths { Side }
import ./rig { Rig }

const rays = 16

// Lengths are in millimeters from the groove at the first print's left edge.
data Desk { rig: Rig, paper_left: F64 }

fn Desk.new(copies: Layout) -> Desk {
  card = copies.print.card
  rig = Rig(card, card.ribs, copies.print.width(), card.plastic)
  Desk { rig, paper_left: rig.sheet_left - F64(copies.lefts[0]) * rig.column_width }
}

fn Desk.x_of(self, column: Int) -> F64 { @paper_left + F64(column) * @rig.column_width }

// Returns the light from each rib that's well inside these columns. The eye is this many degrees
// right of straight above their middle. Beside the picture, the paper is bare.
fn Desk.look(self, row: [Pixel], from: Int, to: Int, degrees: F64) -> List<Light> {
  (plastic, distance) = (@rig.plastic, @rig.viewer.distance)
  eye = (@x_of(from) + @x_of(to)) / 2 + distance * degrees.to_radians().tan()
  first = plastic.rib_at(@x_of(from)) + 2
  List.filled_by(plastic.rib_at(@x_of(to)) - 1 - first, rib => {
    var light = color.darkness
    for ray in 0..rays {
      x = (F64(first + rib) + (F64(ray) + 0.5) / F64(rays)) * plastic.rib_width
      landing = plastic.trace(x, (x - eye) / distance).landing - @paper_left
      column = (landing / @rig.column_width).floor().to_int() else panic("that's a number")
      light.add((row.get(column) else color.white).light(), 1 / F64(rays))
    }

    light
  })
}

// The ribs in a print, the ribs in a repeat and the copies across are each both odd and even.
fn for_each_layout(check: fn(Layout)) {
  card = CardFile { ..traffic_light, width: each(25.4, 26.1) }.card()
  bleed: Bleed = each(2, 2.3)
  width: Side = each(50, 90, 130.05, 230)
  check(Layout(card, Paper { width, height: 30 }, bleed))
}

test "to one eye over the middle, the whole frame turns dark" {
  for_each_layout(copies => {
    (desk, row) = (Desk(copies), Imposition(copies).row(0))
    expect desk.look(row, 0, row.size, 0).all(light => light.green < 0.25)
    for degrees in [-12.0, 12.0] {
      expect desk.look(row, 0, row.size, degrees).all(light => light.green > 0.75)
    }
  })
}

test "every copy shows the same pose from the same angle" {
  for_each_layout(copies => {
    (desk, row) = (Desk(copies), Imposition(copies).row(copies.tops[0]))
    for left in copies.lefts {
      right = left + copies.print.width()
      expect desk.look(row, left, right, -14).all(light => light.red > 0.9)
      expect desk.look(row, left, right, 0).all(light => light.green > 0.9)
      expect desk.look(row, left, right, 14).all(light => light.blue > 0.9)
    }
  })
}
