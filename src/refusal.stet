// Why a request was refused. The client gets "ERR" and the case's name.
pub type Refusal =
  | missing         // The customer has no import with that name, or with that name and serial.
  | exists          // An import has that name, and a different layout, options or allowance.
  | gap             // The chunk starts past what has been received.
  | checksum        // The bytes are damaged, or aren't from the same file as the earlier ones.
  | header          // The file doesn't begin with the names of the layout's columns.
  | long_row(Int?)  // A row of several lines is over the limits. The client gets its number too.
  | size            // The file's size isn't the number of bytes that were received.
  | ended           // The file has ended, so it can't grow.
  | not_ended       // The file is still arriving.
  | not_rejected    // No rejected row has that number.
  | committed       // A committed table can't change, or allow fewer rows than it left out.
  | over_allowance  // More rows are rejected than the import allows.
  | not_committed   // No rows are published before the commit.
  | quota           // The customer has too many imports, or they take too much room.
