// Parses a line into a request. README.md lists the commands.
import time
import ./games { Game, EntryId, Name, Winner }
import ./handicap { Handicap, Stones }
import ./rejection { Rejection }

pub type Request =
  | auth(token: Text)
  | game(id: EntryId, game: Game)
  | void(EntryId)
  | fit
  | suggest(Name, Name)
  | curve(Name)
  | ranking
  | without(EntryId)

// Anyone may read a finished fit. Changing the games, or starting a calculation, takes a teacher.
pub fn Request.needs_teacher(self) -> Bool {
  match self {
    :game(_, _) | :void(_) | :fit | :without(_) => true
    :auth(_) | :suggest(_, _) | :curve(_) | :ranking => false
  }
}

pub fn parse(line: [u8]) -> Request {
  text = line.utf8() else fail Rejection.unknown_command
  match text.words().list()[..] {
    // A token may have spaces in it, so it's the whole rest of the line.
    ["AUTH", _, ..] => :auth(text.trim().trim_prefix("AUTH").trim())
    ["GAME", id, day, black, white, stones, komi, winner] =>
      :game(parse_id(id), parse_game(day, black, white, parse_handicap(stones, komi), winner))
    ["VOID", id] => :void(parse_id(id))
    ["FIT"] => :fit
    ["SUGGEST", first, second] => {
      if first == second { fail Rejection.same_student }
      :suggest(parse_name(first), parse_name(second))
    }
    ["CURVE", name] => :curve(parse_name(name))
    ["RANKING"] => :ranking
    ["WITHOUT", id] => :without(parse_id(id))
    ["AUTH" | "GAME" | "VOID" | "FIT" | "SUGGEST" | "CURVE" | "RANKING" | "WITHOUT", ..] =>
      fail Rejection.bad_arguments
    else => fail Rejection.unknown_command
  }
}

fn parse_game(day: Str, black: Str, white: Str, handicap: Handicap, winner: Str) -> Game {
  if black == white { fail Rejection.same_student }
  Game {
    day: time.Date.parse(day) else fail Rejection.bad_date,
    black: parse_name(black),
    white: parse_name(white),
    handicap,
    winner: Winner.from_name(winner) else fail Rejection.bad_winner,
  }
}

fn parse_handicap(stones: Str, komi: Str) -> Handicap {
  count = stones.parse_digits(10) else fail Rejection.bad_stones
  Handicap {
    stones: Stones.of(count) else fail Rejection.bad_stones,
    komi: handicap.parse_komi(komi) else fail Rejection.bad_komi,
  }
}

fn parse_id(word: Str) -> EntryId { EntryId.of(word) else fail Rejection.bad_id }

fn parse_name(word: Str) -> Name { Name.of(word) else fail Rejection.bad_name }
