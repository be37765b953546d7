// Keeps every kind of output out of card files, with one check for each. The claims in main.stet
// say which check has to come before which output.
import cli
import file_details
import io
import ./failure { reject }
import ./words { has_ribs_line }

pub const standard_output: Path = "/dev/stdout"
pub const standard_error: Path = "/dev/stderr"

const own_card_message = "the output would overwrite the card file"
const other_card_message = "the output would overwrite a card file"

// A picture may not be saved over the command's own card, or over any other.
pub fn check_save(card_file: cli.File, out: cli.File) {
  if io.is_same_file(card_file.path(), out.path()) { fail reject(own_card_message) }
  if not is_standard_stream(out) and looks_like_card(out.path(), excuses_pictures: true) {
    fail reject(other_card_message)
  }
}

// A report or a plan may not be printed into the command's own card.
pub fn check_printing(card_file: cli.File) {
  if leads_to_card(standard_output, card_file.path()) { fail reject(own_card_message) }
}

// Nor may a message, so there's no way to explain this one.
pub fn messages_would_spoil(card_file: cli.File) -> Bool {
  leads_to_card(standard_error, card_file.path())
}

// The help may not be printed into any card.
pub fn check_help() {
  if leads_to_any_card(standard_output) { fail reject(own_card_message) }
}

// Nor may a message that comes before the command's own card is known.
pub fn messages_would_spoil_any_card() -> Bool { leads_to_any_card(standard_error) }

// Whether writing to a standard stream would change the card, as after `>> CARD`. A pipe or a
// terminal keeps nothing, so a card may be read from the same one.
fn leads_to_card(stream: Path, card_path: Path) -> Bool {
  (io.stat(stream)?.kind == :file and io.is_same_file(card_path, stream)) catch e {
    fail reject("{e}")
  }
}

// Until the command line is understood, the limits let none of its files be looked at. So a card
// can only be known by what's in it.
fn leads_to_any_card(stream: Path) -> Bool {
  looks_like_card(stream, excuses_pictures: false) catch e { fail reject("{e}") }
}

// Whether this is a stored file with a `ribs` line. A picture's dots can spell one, so a picture
// has to be excused by how it begins.
fn looks_like_card(path: Path, excuses_pictures: Bool) -> Bool {
  var file = open_stored(path) else return false
  if excuses_pictures and begins_as_picture(edit file) { return false }
  has_ribs_line(edit file)
}

// Opens a file that could be a card. A log may be closed to reading, but a card isn't.
fn open_stored(path: Path) -> io.Reader? {
  {
    if io.stat(path)?.kind != :file { return none }
    io.reader(path)
  } catch io.Error { reason: :denied, .. } {
    return none
  }
}

fn begins_as_picture(edit file: io.Reader) -> Bool {
  _ = file.fill("<svg".size)
  file.buffered().starts_with("P6") or file.buffered().starts_with("<svg")
}

const stream_names: List<Text> = [
  "/dev/stdout", "/dev/stderr", "/dev/fd/1", "/dev/fd/2", "/proc/self/fd/1", "/proc/self/fd/2",
]

// A save to a standard stream adds to whatever the shell opened, and replaces nothing. This goes by
// the name, since `-o b.card >> b.card` leads to the same file and does replace it.
fn is_standard_stream(out: cli.File) -> Bool {
  if stream_names.has(out.text()) { return true }
  file_details.metadata(out.path(), follow: false)?.kind == :link
    and stream_names.has(file_details.link_target(out.path()).utf8_lossy())
}
