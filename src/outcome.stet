// How a command ends: its exit code, and what it says on standard error.
import io
import system

// The first three are as in diff.
pub const exit_ok: u8 = 0
pub const exit_different: u8 = 1
pub const exit_trouble: u8 = 2
pub const exit_too_short: u8 = 3

// A command that fails with this exits with `exit_trouble`.
pub data Trouble { message: Text }

// Prints the message, and returns the exit code.
pub fn report(exit_code: u8, message: Str) -> u8 {
  io.report(exit_code, "missing-files: {system.unquoted_line(message)}")
}
