import tasks
import ./card_files { CardFile, empty_poses, held_lights, lights, spaces, traffic_light }

fn problem_with(text: Str) -> Text {
  _ = Card.read(text) catch problem {
    return match problem {
      Mistake(mistake) => mistake.message
      Refusal(refusal) => refusal.explanation()
    }
  }

  "no problem"
}

fn problem_in(file: CardFile) -> Text { problem_with(file.text()) }

test "a card is read, as any editor saves it" {
  text = traffic_light.text()
  card = Card.read(each(text, "\u{feff}" + text.replace("\n", "\r\n\r\n")))
  expect card.ribs == 40 and card.dpi == 600 and card.height == 2.54
  expect card.poses.map(pose => pose.name) == ["red", "green", "blue"]
}

test "any white space separates words as a plain space does, and ends no line" {
  space = "{each(spaces.char_list())}"
  plain = CardFile { ..traffic_light, drawing: held_lights(1, 2, 3) }.text() + "\n \n// a pose\n"
  expect Card.read(plain.replace(" ", space)) == Card.read(plain)
  expect Card.read(plain.replace("\n", " \n ").replace(" ", space + space)) == Card.read(plain)
}

test "other characters that don't show stay in a name" {
  name = "a{each("\u{1f}", "\u{180e}", "\u{200b}", "\u{2060}", "\u{feff}")}b"
  drawing = lights(["pose {name}", "pose green", "pose blue"])
  expect CardFile { ..traffic_light, drawing }.card().poses[0].name == name
}

test "a job is refused one dot short of a column for each pose" {
  expect problem_in(CardFile { ..traffic_light, dpi: 120 }) == "no problem"
  expect problem_in(CardFile { ..traffic_light, dpi: 119 })
    == "at 119 dpi, a rib of 40 lpi has room for 2 poses, and not 3. That takes 120 dpi or more"
  expect problem_in(CardFile { ..traffic_light, ribs: "0.127 mm" }) == "no problem"
  expect problem_in(CardFile { ..traffic_light, ribs: "0.126999 mm" })
    .ends_with("That takes 601 dpi or more")
}

test "a rib of 7.999 columns has room for 7 poses" {
  file = CardFile { ..traffic_light, ribs: "1000 lpi", dpi: 7999, drawing: empty_poses(8) }
  expect problem_in(file).contains("has room for 7 poses, and not 8")
}

test "a job is refused one dot short of a column for its narrowest strip" {
  held = CardFile { ..traffic_light, drawing: each(held_lights(3, 2, 4), held_lights(75, 50, 100)) }
  expect problem_in(CardFile { ..held, dpi: 180 }) == "no problem"
  expect problem_in(CardFile { ..held, dpi: 179 })
    == "at 179 dpi, a rib of 40 lpi has under a column for its narrowest strip, which is 2/9 of it. "
      + "That takes 180 dpi or more"
  expect problem_in(CardFile { ..held, ribs: "0.1905 mm" }) == "no problem"
  expect problem_in(CardFile { ..held, ribs: "0.190499 mm" }).ends_with("takes 601 dpi or more")
}

test "mistakes in the settings are explained" {
  expect problem_with("") == "the card needs a line such as 'size 100 70'"
  layers = lights(["layer red", "layer green", "layer blue"])
  expect problem_in(CardFile { ..traffic_light, drawing: layers })
    == "the card needs a line such as 'pose handstand'"
  expect problem_in(CardFile { ..traffic_light, width: 0.6 }) == "the card is narrower than one rib"
  expect problem_in(CardFile { ..traffic_light, ribs: "40 cm" })
    == "expected 'lpi' or 'mm', but found 'cm'"
  expect problem_in(CardFile { ..traffic_light, dpi: 0 })
    == "expected a whole number from 1 to 10000, but found '0'"
  ribs = each("0 lpi", "-40 lpi", "1001 lpi", "40.0000001 lpi")
  expect problem_in(CardFile { ..traffic_light, ribs }).starts_with("expected a number")
}

test "a setting that's missing, repeated or too long is explained" {
  (second_line, third_line, problem) = each(
    ("// 40 lpi", "printer 600 dpi", "the card needs a line such as 'ribs 40 lpi'"),
    ("size 1 1", "printer 600 dpi", "this was already set above"),
    ("ribs 40 lpi", "printer 600 dpi x", "expected the end of the line, but found 'x'"),
  )
  text = """
    size 25.4 2.54
    {second_line}
    {third_line}
    lens {traffic_light.lens}
    {traffic_light.drawing}
    """
  expect problem_with(text) == problem
}

test "the viewer has a default" {
  expect traffic_light.card().viewer == Viewer { distance: 400, eye_gap: 63 }
  expect Card.read(traffic_light.text() + "\nviewer distance 500 eyes 60").viewer
    == Viewer { distance: 500, eye_gap: 60 }
}

test "a lens or a viewer that can't be is explained" {
  expect problem_in(CardFile { ..traffic_light, lens: "radius 0.3 thickness 1.35 index 1.56" })
    == "the lens's radius is less than half a rib's width"
  expect problem_in(CardFile { ..traffic_light, lens: "radius 0.5 thickness 0.1 index 1.56" })
    == "the lens is so thin that its grooves would cut through it"
  lens = "radius 0.5 thickness 1.35 index {each("1", "nan")}"
  expect problem_in(CardFile { ..traffic_light, lens }).starts_with("expected a number above 1")
  expect problem_in(CardFile { ..traffic_light, width: 401 })
    == "the card is wider than the viewer's distance of 400 mm"
  expect problem_with("viewer distance 100 eyes 63")
    == "the distance has to be at least twice the gap between the eyes"
}

test "a damaged file is read or explained" (position: u16, new_byte: u8?) {
  var bytes = traffic_light.text().into_bytes()
  at = Int(position) % bytes.size
  if new_byte is some(byte) { bytes[at] = byte } else { bytes.truncate(at) }
  _ = tasks.isolated(
    limits: tasks.Limits { cpu: :total(1s), memory: 1 << 28 },
    () => problem_with(bytes.utf8_lossy()).size,
  )
}

// Fails if reading the card takes more than a gigabyte.
fn problem_within_memory(text: Str) -> Text {
  tasks.isolated(limits: tasks.Limits { memory: 1 << 30 }, () => problem_with(text))
}

test "a long outline that's doubled again and again can't fill the memory" {
  var text = traffic_light.text() + "\nlayer 0\npolygon #000000{" 1 2".repeat(1000)}\n"
  for level in 0..17 { text += "layer {level + 1}\nuse {level}\nuse {level}\n" }
  expect problem_within_memory(text) == "the card's shapes have over 20 million points"
}

test "however a card repeats its shapes, it's turned down before it fills the memory" {
  set_time_limit(120s)
  points = " 1 2".repeat(each(3, 30, 30_000))
  (shape, uses) = each(("polygon #000000", 2), ("line #000000 1", 2000))
  var text = traffic_light.text() + "\nlayer 0\n{shape}{points}\n"
  for level in 0..30 { text += "layer {level + 1}\n" + "use {level}\n".repeat(uses) }
  expect problem_within_memory(text).contains("million")
}

fn problem_within_time(text: Str) -> Text {
  tasks.isolated(limits: tasks.Limits { cpu: :total(15s) }, () => problem_with(text))
}

// It would take minutes to compare each of these with all of those before it.
const many = 200_000

test "a card with many layers is read in good time" {
  set_time_limit(120s)
  layers = List.filled_by(many, at => "\nlayer {at}").join("")
  expect problem_within_time(traffic_light.text() + layers) == "no problem"
}

test "no kind of line gets slower with the lines before it" {
  set_time_limit(120s)
  line = each(
    "color N #000000\ncircle N 0 0 1",
    "layer N\nlayer copy_N\nuse N",
    "pose N\nuse red",
    "use red",
  )
  lines = List.filled_by(many, at => "\n" + line.replace("N", "{at}")).join("")
  expect problem_within_time(traffic_light.text() + lines + "\nend")
    == "a line can't begin with 'end'"
}
