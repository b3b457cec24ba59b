// The ways that a command can fail. `main` turns each into a message and an exit code.
import unix { SignalKind }

// Each Text is the message for the user.
pub type Failure =
  | bad_request(Text)
  | bad_drawing(Text)
  | output_lost(Text)
  | interrupted(SignalKind)
