// Why a request was refused. The client gets "ERR", the code's name and the explanation.

pub type Code =
  | denied        // The client hasn't logged in.
  | unknown       // There's no such command.
  | bad           // An argument is missing, malformed or out of range.
  | missing       // It names something that doesn't exist.
  | exists        // The session already has an image with that name.
  | taken         // Another detection in the image has that star.
  | uncalibrated  // The image has too few reference stars.
  | committed     // The student has already committed that image.
  | limit         // It would go over a quota.
  | down          // The server can't do it now, and nothing has changed.
  | unsure        // A commit failed in a way that may still have saved it.

pub data Rejection { code: Code, explanation: Text }

pub fn Rejection.new(code: Code, explanation: Str) -> Rejection { Rejection { code, explanation } }
