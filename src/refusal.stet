// Why a command was refused. The client gets "ERR" and the case's name, and nothing has changed.
pub type Refusal =
  | unknown_command
  | blank_line    // The line is empty, or holds only white space.
  | bad_argument  // An argument is missing, extra, malformed or out of range.
  | end_of_time   // SIM WAIT has skipped a century.
  | slot_occupied
  | slot_empty
  | no_such_card
  | card_already_inserted
  | card_not_inserted
  | card_being_written
  | card_failed
  | take_not_done  // The card has taken sound of an unfinished take since it was last ejected.
  | too_many_cards
  | rolling   // That can't be done during a take.
  | draining  // Nor can that, while a stopped take is in the buffer.
  | not_rolling
  | no_tracks  // No track is armed.
  | no_card    // Neither slot has a card that can be written.
  | no_such_take
  | too_many_marks
  | too_many_draining  // Too many stopped takes are waiting in the buffer.
  | log_full           // There are too many takes, pieces and marks in all.
