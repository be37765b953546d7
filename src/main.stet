// The command line, and what each command does. The claims here cover all that `main` leads to.
import cli
import file_details
import io
import system
import ./calibration { Calibration, StepTooLarge }
import ./card { Card, Refusal }
import ./diagram { diagram }
import ./failure { bad_input, refuse, reject }
import ./imposition { Imposition }
import ./interlace { Print }
import ./laid_card { LaidCard }
import ./layout { Bleed, Layout, Paper }
import ./lens { Plastic }
import ./output { comment_on, print_text, save, save_sheet, warn }
import ./overwrite { standard_error, standard_output }
import ./preview { Preview, ViewSize }
import ./raster
import ./report { report }
import ./rig { Rig }
import ./spacing { Amount }
import ./steps { BandCount }
import ./viewer { Tilt }
import ./words { Mistake }

// Files are only read and written by the calls that the next claims name.
claim never uses files except [
  io.read_text,
  io.is_same_file,
  io.stat,
  file_details.metadata,
  file_details.link_target,
  io.reader,
  io.Reader.fill,
  io.save_or_print,
]

claim never uses Stdout except [print_text, io.save_or_print, cli.read, cli.report]

// Nothing is saved until a card has been accepted.
claim before io.save_or_print(_, _) { Card.read returned _ }

// Nothing is saved until the output has been found to be another file than the card that was read.
claim before io.save_or_print(out, _) {
  every io.read_text(card_path, _) returned _ {
    out is some(out_path) and io.is_same_file(card_path, out_path) returned false
  }
}

// Nor until the output has been found to be no other card, or to be a standard stream.
claim before io.save_or_print(out, _) {
  out is some(out_path)
    and (overwrite.looks_like_card(out_path) returned false
      or any overwrite.is_standard_stream(named) returned true {
        identical(named.path(), out_path)
      })
}

// Nothing is printed until standard output has been found not to lead to the card that was read.
claim before print_text(_) {
  every io.read_text(card_path, _) returned _ { is_safe_from(card_path, standard_output) }
}

// A message can come at any time, so a card isn't even read until the same goes for standard error.
claim before io.read_text(card_path, _) { is_safe_from(card_path, standard_error) }

// Whether a stream was found to be another file than the card, or to be no stored file at all.
spec fn is_safe_from(card_path: Path, stream: Path) -> Bool {
  io.is_same_file(card_path, stream) returned false
    or any io.stat(path) returned found { identical(path, stream) and found?.kind != :file }
}

// Interlaces a card's poses for a sheet of ribbed plastic, and shows what each eye will see.
type Command =
  | report(card: cli.File)                   // describe the job
  | print(card: cli.File, PrintOptions)      // write the interlaced print, as PPM
  | preview(card: cli.File, PreviewOptions)  // draw what each eye sees at each tilt, as PPM
  // write a sheet for measuring the true spacing, as PPM
  | calibrate(card: cli.File, CalibrateOptions)
  | rays(card: cli.File, RaysOptions)  // draw the rays through one rib, as SVG
  // fill the paper with copies to line up and cut, as PPM
  | impose(card: cli.File, ImposeOptions)

data PrintOptions {
  out: cli.File,  // where to save it
}

data PreviewOptions {
  out: cli.File,         // where to save it
  tilts: List<Tilt>,     // a tilt to draw, in place of one for each pose
  size: ViewSize = 440,  // pixels on the longer side of each view
  through: Amount?,      // the plastic's spacing, if it isn't what the card says
}

data CalibrateOptions {
  out: cli.File,          // where to save it
  bands: BandCount = 11,  // how many spacings to try
  step: Amount?,          // the difference between them, in the card's unit
  through: Amount?,       // draw how the sheet would look through plastic with this spacing
}

data RaysOptions {
  out: cli.File,   // where to save it
  tilt: Tilt = 0,  // the card's tilt
}

data ImposeOptions {
  paper: Paper,      // the millimeters that the printer can reach, as in 287x200
  bleed: Bleed = 2,  // how far the strips go on around each copy
  out: cli.File?,    // where to save it, in place of printing the plan
}

Command is cli.Cli

ImposeOptions is cli.Cli {
  paper as "--paper SIZE", bleed as "--bleed MM", out as "-o --out FILE"
}

RaysOptions is cli.Cli { out as "-o --out FILE", tilt as "--tilt DEGREES" }
PreviewOptions is cli.Cli { out as "-o --out FILE", tilts as "--tilt DEGREES" }
CalibrateOptions is cli.Cli { out as "-o --out FILE" }
PrintOptions is cli.Cli { out as "-o --out FILE" }

const calibration_view_size = 700

fn read_card(file: cli.File) -> Card {
  text = io.read_text(file.path()) catch e { fail reject("{e}") }

  Card.read(text) catch problem {
    fail match problem {
      Refusal(refusal) => refuse(refusal.explanation())
      Mistake(mistake) => {
        line = if mistake.line_number is some(number) { ":{number}" } else { "" }
        reject("{file.text()}{line}: {mistake.message}")
      }
    }
  }
}

fn run(command: Command) {
  match command {
    :report(file) => {
      job = report(read_card(file))
      print_text(job.text)
      if job.warning is some(warning) { warn(warning) }
    }
    :print(file, options) => {
      card = read_card(file)
      save_sheet(Print(card), card, file, options.out)
    }
    :preview(file, options) => preview_card(file, options)
    :calibrate(file, options) => calibrate(file, options)
    :rays(file, options) => {
      svg = diagram(read_card(file), options.tilt)
      save(file, options.out, add => add(svg))
    }
    :impose(file, options) => impose(file, options)
  }
}

fn preview_card(file: cli.File, options: PreviewOptions) {
  card = read_card(file)
  tilts = if options.tilts.is_empty() { LaidCard(card).tilts_for_poses() } else { options.tilts }
  plastic = if options.through is some(amount) { other_plastic(card, amount) } else { card.plastic }
  print = Print(card)
  picture = Preview(print, Rig(card, card.ribs, print.width(), plastic), tilts, options.size)
  save(file, options.out, add => raster.write_ppm(picture, add))
}

fn other_plastic(card: Card, amount: Amount) -> Plastic {
  card.other_plastic(amount) catch mistake { fail reject("--through: {mistake.message}") }
}

fn calibrate(file: cli.File, options: CalibrateOptions) {
  card = read_card(file)
  step = options.step else steps.default_step(card)
  sheet = Calibration(card, options.bands, step) catch problem {
    fail match problem {
      Refusal(refusal) => refuse(refusal.explanation())
      StepTooLarge(_) => reject("the bands' spacings have to stay above 0 and up to 1000")
    }
  }

  if options.through is some(amount) {
    rig = Rig(card, sheet.ribs, sheet.width(), other_plastic(card, amount))
    picture = Preview(sheet, rig, [0], calibration_view_size)
    save(file, options.out, add => raster.write_ppm(picture, add))
  } else {
    save_sheet(sheet, card, file, options.out)
  }

  if steps.advice_for(card, options.bands, step) is some(advice) {
    if advice.is_warning() {
      warn(advice.explanation())
    } else {
      comment_on(options.out, advice.explanation())
    }
  }
}

fn impose(file: cli.File, options: ImposeOptions) {
  card = read_card(file)
  copies = Layout(card, options.paper, options.bleed) catch no_room {
    fail refuse(no_room.explanation())
  }

  match options.out {
    some(out) => save_sheet(Imposition(copies), card, file, out)
    none => print_text(copies.plan())
  }
}

fn Command.card_file(self) -> cli.File {
  match self {
    :report(file) | :print(file, _) | :preview(file, _) | :calibrate(file, _) => file
    :rays(file, _) | :impose(file, _) => file
  }
}

fn Command.prints_text(self) -> Bool {
  match self {
    :report(_) => true
    :impose(_, options) => options.out is none
    :print(_, _) | :preview(_, _) | :calibrate(_, _) | :rays(_, _) => false
  }
}

// Prints the help, or what's wrong with the command line.
fn explain_usage(stop: cli.Error) -> u8 {
  if overwrite.messages_would_spoil_any_card() { return bad_input }
  if stop.reason is :help { overwrite.check_help() }
  cli.report(stop)
}

fn run_command_line() -> u8 {
  command = cli.read<Command>("ribbed", prints_help: false) catch stop {
    return explain_usage(stop)
  }

  if overwrite.messages_would_spoil(command.card_file()) { return bad_input }
  if command.prints_text() { overwrite.check_printing(command.card_file()) }
  run(command)
  0
}

fn main() -> u8 {
  run_command_line() catch failure {
    io.report(failure.exit_code, "ribbed: {system.unquoted_line(failure.message)}")
  }
}
