// Why a request was refused. The client gets "ERR", the code's name and the explanation.

pub type Code =
  | denied        // The client hasn't logged in.
  | unknown       // There's no such command.
  | bad           // An argument is missing, malformed or out of range.
  | missing       // It names something that doesn't exist.
  | exists        // The session already has an image with that name.
  | taken         // Another detection in the image has that star.
  | uncalibrated  // The image has too few reference stars.
  | limit         // It would go over a quota.

pub data Rejection { code: Code, explanation: Text }

pub fn Rejection.new(code: Code, explanation: Str) -> Rejection { Rejection { code, explanation } }
