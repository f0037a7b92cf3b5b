// Why a request was rejected. The client gets "ERR" and the case's name.
pub type Rejection =
  | syntax  // The line isn't a command, or one of its arguments is malformed or out of range.
  | denied  // The caller hasn't signed in, or may not use this command.
  | exists  // The packet was opened with other requirements.
