// Why a request was refused. The client gets "ERR" and the case's name.
pub type Refusal =
  | missing  // The customer has no import with that name.
  | exists   // An import has that name, and a different layout or allowance.
