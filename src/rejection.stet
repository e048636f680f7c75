// Why a request was rejected. The client gets "ERR" and the case's name.
pub type Rejection =
  | command  // There's no such command.
  | syntax   // An argument is missing, extra, malformed or out of range.
  | section  // The distance table has no such section.
  | times    // The service wouldn't end after it starts.
  | past     // The service would have ended already.
  | full     // The broker holds as many services or crews as it can.
