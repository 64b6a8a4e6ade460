// Why a request didn't get OK. These are all the words that may follow ERR.
pub type Rejection =
  | unknown_command
  | unfinished_line  // The client closed its sending side, or ran out of time, before a newline.
  | too_long         // The line is over its limit.
  | bad_arguments    // There are too many or too few.
  | bad_id
  | bad_date
  | bad_name
  | bad_stones
  | bad_komi
  | bad_winner
  | bad_rank
  | same_student  // A name is given twice.
  | future_date  // That day hasn't begun anywhere.
  | early_date  // A new game or assessment is dated before 1950.
  | conflict  // A different game or assessment already has that id.
  | voided  // It was voided, so it needs a new id to count.
  | full  // There's no room for another game or assessment.
  | unrated  // The fit has no game or assessment of that student's.
  | fit_failed  // The fit was given up, and the log says why. Answers still come from the last one.
  | unknown_game  // No game or assessment has that id.
  | not_in_fit  // The fit doesn't count that game or assessment.
  | busy  // There are too many connections, long calls or wrong tokens, so try later.
  | bad_token
  | teachers_only
  | stopping  // The server is shutting down.
  | down      // A change couldn't be confirmed. It may still have been saved.

pub fn Rejection.reply(self) -> Text { "ERR {@name}\n" }
