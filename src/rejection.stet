// Why a request was rejected. The client gets "ERR" and the case's name.
pub type Rejection =
  | unknown_command
  | bad_arguments  // There are too many or too few.
  | not_allowed    // It's for the owner and came from a scale, or the other way around.
  | bad_name
  | bad_number  // It's malformed or out of range.
  | unknown_job
  | unknown_weighing
  | unknown_scale      // The owner hasn't given this scale's tolerance.
  | unknown_operation  // The owner hasn't given this operation's ceiling.
  // Nothing on the line exists, some of `from` doesn't and isn't a late part, or a piece that's to
  // leave isn't in the job.
  | unknown_piece
  | wrong_alloy      // A piece has changed its alloy, or has one that its parts couldn't make.
  | impossible_rest  // The `?` piece would weigh nothing, or over 100 kg.
  | ticket_used      // This scale has sent a different reading with that ticket.
  | piece_exists     // The job already has a piece of that name.
  | moved_on         // A piece is no longer as that weighing left it.
  | voided           // The weighing has already been voided or replaced.
  | not_to_repeat    // The weighing isn't flagged, has been repeated, or its pieces have moved on.
  // A repeat has fewer pieces, would send other pieces out of the job, or could clear a loss
  // without finding any metal.
  | not_the_same
  | not_empty  // The job still holds a piece, so it can't be closed.
  | closed     // The job is closed.
  | full       // A quota has been reached.
