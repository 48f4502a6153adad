// Why a command stopped. Each case holds the message for the user.
// - `refused`: the input or an option is bad, and nothing has been written. The exit code is 2.
// - `write_failed`: an output couldn't be written. The exit code is 3.
pub type Failure = refused(Text) | write_failed(Text)
