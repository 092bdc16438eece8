// The ways in which the command can fail. Each holds the message for the user.
pub type Failure = rejected(Text) | cannot_start(Text) | write_failed(Text)
