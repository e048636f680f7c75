// Why a request was rejected. The client gets "ERR" and the case's name, which README.md explains.
pub type Rejection =
  | token    // The first line didn't sign the client in.
  | busy     // The client's address has tried too many wrong tokens.
  | command  // There's no such command for this kind of client.
  | syntax   // An argument is missing, extra, malformed or out of range.
  | section  // The distance table has no such section.
  | missing  // There's no such service or crew.
  | working  // The crew hasn't been asked to pause.
  | times    // A service or a stop wouldn't end after it starts, or would end too late.
  | past     // The service would have ended already.
  | full     // The broker holds as many services or crews as it can.
