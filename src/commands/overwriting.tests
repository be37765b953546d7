// No picture is saved over a card. The redirections are tried by test/card_is_kept.sh.
import server/scenarios { CommandResult, read_file, run_command, write_file }
import /src/card_files { CardFile, empty_poses, low_card, spaces, traffic_light }
import ./runner { Answer, Saver, answer_to, coarse_card, rejection, with_cards }

test "the card file isn't overwritten" (saver: Saver) with scenarios {
  with_cards(() => {
    expect run_command("{saver.command} card -o ./card")
      == rejection("the output would overwrite the card file")
    expect read_file("card") == traffic_light.text()
  })
}

test "a whole paper of copies doesn't replace its card" with scenarios {
  with_cards(() => {
    expect answer_to(low_card, "impose card --paper 287x200 -o ./card").result
      == rejection("the output would overwrite the card file")
    expect read_file("card") == low_card.text()
  })
}

const other_card_is_kept = rejection("the output would overwrite a card file")

test "another card isn't overwritten" with scenarios {
  with_cards(() => {
    expect run_command("print card -o coarse") == other_card_is_kept
    expect read_file("coarse") == coarse_card.text()
  })
}

test "a draft with only the start of a ribs line isn't overwritten" with scenarios {
  draft = "\u{feff}\u{a0} ribs// not measured yet\r\n"
  with_cards(() => {
    write_file("draft", draft)
    expect answer_to(low_card, "rays card -o draft").result == other_card_is_kept
    expect read_file("draft") == draft
  })
}

table Opening | text: Str          | is_picture: Bool {
  nothing     | ""                 | false
  mark        | "\u{feff}"         | false
  marks       | "\u{feff}\u{feff}" | false
  ppm         | "P6\n"             | true
  svg         | "<svg>\n"          | true
  other_ppm   | "P3\n"             | false
  later_ppm   | "\nP6\n"           | false
  spaced_svg  | " <svg>\n"         | false
}

table FileLine | text: Str         | is_ribs: Bool {
  setting      | "ribs 40 lpi"     | true
  bare         | "ribs"            | true
  mistaken     | "ribs\tforty"     | true
  commented    | "ribs// how many" | true
  blank        | ""                | false
  comment      | "// ribs 40 lpi"  | false
  longer       | "ribs/s 40"       | false
  report       | "Ribs     157"    | false
  pose         | "pose ribs"       | false
  carriage     | "a\rribs 40 lpi"  | false
}

// A long indent takes a line across the end of the first read, at 4,096 bytes.
type Indent = Int where 4080 <= it <= 4100

data StoredLine { indent: Indent?, line: FileLine, has_stray_byte: Bool, is_crlf: Bool }
type StoredLines = List<StoredLine> where it.size <= 4

fn StoredLine.bytes(self) -> List<u8> {
  var bytes = concat([" ".repeat(@indent else 0), @line.text])
  if @has_stray_byte { bytes.extend([' ', 0xe9]) }
  concat([bytes, if @is_crlf { "\r\n" } else { "\n" }])
}

const tiny_card = CardFile { width: 2, height: 1, dpi: 100, drawing: empty_poses(1) }

test "-o keeps any file with a ribs line, unless it's a picture, and replaces any other" (
  saver: Saver,
  opening: Opening,
  lines: StoredLines,
  has_last_newline: Bool,
) with scenarios {
  set_time_limit(120s)
  var stored = concat([opening.text, lines.flat_map(line => line.bytes())])
  if not has_last_newline and not lines.is_empty() { _ = stored.pop() }
  command = "{saver.command} card -o out" + if saver == :preview { " --size 16" } else { "" }
  with_cards(() => {
    write_file("out", stored)
    Answer { result, saved } = answer_to(tiny_card, command)
    if not opening.is_picture and lines.any(stored_line => stored_line.line.is_ribs) {
      expect result == other_card_is_kept and saved == stored
    } else {
      expect result.exit_code == 0 and saved != stored
    }
  })
}

test "a card is known by its ribs line, whatever white space that has" with scenarios {
  space = "{each(spaces.char_list())}"
  indent = " ".repeat(each(0, 4088, 4095))
  with_cards(() => {
    write_file("out", "{indent}{space}ribs{space}40{space}lpi")
    expect answer_to(tiny_card, "print card -o out").result == other_card_is_kept
    write_file("out", "{indent}spare{space}ribs 40 lpi")
    expect answer_to(tiny_card, "print card -o out").result.exit_code == 0
  })
}

test "a picture is replaced even if its dots spell a ribs line" with scenarios {
  with_cards(() => {
    write_file("out", "P6\n4 1\n255\nribs 40 lpi\n")
    expect run_command("print card -o out")
      == CommandResult { stderr: "out: print its 600 x 60 dots at 600 dpi, with no scaling\n" }
  })
}
