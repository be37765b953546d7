// How a command ends if it can't do its job.

const refused: u8 = 1
pub const bad_input: u8 = 2
pub const not_written: u8 = 3

pub data Failure { exit_code: u8, message: Text }

pub fn reject(message: Str) -> Failure { Failure { exit_code: bad_input, message } }

pub fn refuse(reason: Str) -> Failure {
  Failure { exit_code: refused, message: "refused: {reason}" }
}
