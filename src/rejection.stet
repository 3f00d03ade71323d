// Why a request was rejected. The client gets "ERR" and the case's name.
pub type Rejection =
  | unknown  // There's no such command.
  | args     // It has the wrong number of arguments.
  | bad      // An argument is malformed or out of range.
  | denied   // The caller may not do that.
  | exists   // Something already has that name, or another child has that jersey.
  | no_account
  | no_team
  | no_player
  | no_game
  | no_play
  | taken  // A different play already has that number.
  | gap    // The number is past the next play, or past the last notice.
  | full   // A quota is used up.
