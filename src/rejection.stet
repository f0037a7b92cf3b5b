// Why a request was rejected. The client gets "ERR" and the case's name.
pub type Rejection =
  | syntax      // The line isn't a command, or one of its arguments is malformed or out of range.
  | denied      // The caller hasn't signed in, or may not use this command.
  | exists      // The packet was opened with other requirements.
  | missing     // There's no such packet, page or release.
  | checksum    // The piece was damaged on its way.
  | offset      // The piece doesn't start where the page has got to.
  | size        // The piece goes past the end of its page, or is too small and isn't the last.
  | count       // The server doesn't have exactly that many pages of the run, all of them whole.
  | fitted      // The run has been fitted already.
  | odd         // A duplex run has a front without a back.
  | stale       // A named sheet isn't in the packet, perhaps because it has been replaced.
  | apart       // The sheets to replace aren't next to each other and in order.
  | paired      // A rescan of one side names a sheet that isn't an unpaired side.
  | incomplete  // There are still sheets to rescan.
  | released    // The packet has been released, so it can't change.
  | full        // The packet is at one of its limits.
