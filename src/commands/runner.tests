// Runs the real main on a simulated machine, for the tests of each command.
import server/scenarios { CommandResult, main_host, read_file_bytes, run_command, write_file }
import /src/card_files { CardFile, traffic_light }
import /src/main
import /src/pictures { Picture }

pub const coarse_card = CardFile { ..traffic_light, dpi: 100 }

// Starts a machine that has the traffic light in the file `card`, and the coarse one in `coarse`.
pub fn with_cards(scene: fn()) {
  (card, coarse) = (traffic_light.text(), coarse_card.text())
  scenarios.run(main.main, autostart: false, files: [("card", card), ("coarse", coarse)], scene)
}

// What any command says of `coarse`.
pub const refusal = CommandResult {
  exit_code: 1,
  stderr: "ribbed: refused: at 100 dpi, a rib of 40 lpi has room for 2 poses, and not 3. "
    + "That takes 120 dpi or more\n",
}

pub fn rejection(message: Str) -> CommandResult {
  CommandResult { exit_code: 2, stderr: "ribbed: {message}\n" }
}

// The commands that save a picture.
pub table Saver | command: Str {
  print         | "print"
  preview       | "preview"
  calibrate     | "calibrate"
  rays          | "rays"
  impose        | "impose --paper 46x23"
}

// How a command ended, and what the file `out` then held.
pub data Answer { result: CommandResult, saved: List<u8>? }

// Writes a card to the file `card`, and runs a command line.
pub fn answer_to(card: CardFile, command: Str) -> Answer {
  write_file("card", card.text())
  Answer { result: run_command(command), saved: read_file_bytes("out") }
}

pub fn picture_from(card: CardFile, command: Str, options: Str = "") -> Picture {
  answer = answer_to(card, "{command} card -o out {options}".trim())
  expect answer.result.exit_code == 0
  Picture.read(answer.saved else panic("it was saved"))
}

pub fn plan_for(card: CardFile, options: Str) -> Text {
  before = file_names()
  result = answer_to(card, "impose card {options}").result
  expect result.exit_code == 0 and result.stderr == "" and file_names() == before
  result.stdout
}

pub fn file_names() -> List<Text> { main_host().edit_disk(disk => disk.files.keys().sorted()) }

pub fn saved_picture_starts_with(header: Str) -> Bool {
  read_file_bytes("out") is some(bytes) and bytes.starts_with(header)
}
