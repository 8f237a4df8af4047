// What stops a run. The exit code is 1 for a mistake in a file, 2 for a wrong option or a file that
// can't be read, and 3 for results that can't be written.
pub data Failure { exit_code: u8, message: Text }
