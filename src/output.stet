// Saves pictures, and prints text and warnings.
import cli
import io
import sockets
import tasks
import ./card { Card }
import ./failure { Failure, not_written }
import ./overwrite
import ./raster { Raster }

const time_to_clean_up = 5s

// PPM has no place for a resolution, so the card maker has to be told how large to print it.
pub fn save_sheet<R: Raster>(sheet: R, card: Card, card_file: cli.File, out: cli.File) {
  save(card_file, out, add => raster.write_ppm(sheet, add))
  comment_on(
    out,
    "print its {sheet.width()} x {sheet.height()} dots at {card.dpi} dpi, with no scaling",
  )
}

pub fn save(card_file: cli.File, out: cli.File, fill: fn(fn([u8]) fails io.Error) fails io.Error) {
  {
    overwrite.check_save(card_file, out)
    save_until_signal(out.path(), fill)
  } catch io.Error(e) {
    fail Failure { exit_code: not_written, message: "{e}" }
  }
}

// Ctrl-C cancels the save, which removes the hidden file that it was writing, and only then ends
// the program.
fn save_until_signal(out: Path, fill: fn(fn([u8]) fails io.Error) fails io.Error) {
  (_, received) = sockets.until_signal([:int, :term, :hup], time_to_clean_up, () => {
    io.save_or_print(out, add => fill(bytes => {
      // Writing never waits, so it wouldn't notice a signal by itself.
      if not tasks.yield_now() { fail io.error(out, :canceled) }
      add(bytes)
    }))
  })

  if received is some(signal) { Signals.exit_with_signal(signal) }
}

pub fn print_text(text: Str) {
  io.with_stdout(add => add(text)) catch e {
    fail Failure { exit_code: not_written, message: "the output is incomplete: {e}" }
  }
}

// A command calls this last, so that one that fails gives no warning.
pub fn warn(warning: Str) { io.print_error("ribbed: warning: {warning}") }

// Says something about a picture that has been saved.
pub fn comment_on(out: cli.File, comment: Str) { io.print_error("{out.text()}: {comment}") }
