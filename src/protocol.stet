// Parses a line into a request. README.md lists the commands.
import time
import ./assessments { Assessment }
import ./evidence { Submission }
import ./games { Game, Winner }
import ./handicap { Handicap, Stones }
import ./names { EntryId, Name }
import ./ranks
import ./rejection { Rejection }

pub type Request =
  | auth(token: Text)
  | enter(id: EntryId, submission: Submission)
  | void(EntryId)
  | fit
  | suggest(Name, Name)
  | pair(List<Name>)
  | curve(Name)
  | ranking
  | without(EntryId)

// Anyone may read a finished fit. Changing what's saved, or starting a calculation, takes a
// teacher.
pub fn Request.needs_teacher(self) -> Bool {
  match self {
    :enter(_, _) | :void(_) | :fit | :without(_) => true
    :auth(_) | :suggest(_, _) | :pair(_) | :curve(_) | :ranking => false
  }
}

pub fn parse(line: [u8]) -> Request {
  if is_pair_line(line) { return :pair(parse_class(line.words().list()[1..])) }

  text = line.utf8() else fail Rejection.unknown_command
  match text.words().list()[..] {
    // A token may have spaces in it, so it's the whole rest of the line.
    ["AUTH", _, ..] => :auth(text.trim().trim_prefix("AUTH").trim())
    ["GAME", id, day, black, white, stones, komi, winner] => :enter(
      parse_id(id),
      :game(parse_game(day, black, white, parse_handicap(stones, komi), winner)),
    )
    ["ASSESS", id, day, name, rank] =>
      :enter(parse_id(id), :assessment(parse_assessment(day, name, rank)))
    ["VOID", id] => :void(parse_id(id))
    ["FIT"] => :fit
    ["SUGGEST", first, second] => {
      if first == second { fail Rejection.same_student }
      :suggest(parse_name(first), parse_name(second))
    }
    ["CURVE", name] => :curve(parse_name(name))
    ["RANKING"] => :ranking
    ["WITHOUT", id] => :without(parse_id(id))
    [
      "AUTH" | "GAME" | "ASSESS" | "VOID" | "FIT" | "SUGGEST" | "CURVE" | "RANKING" | "WITHOUT",
      ..,
    ] => fail Rejection.bad_arguments
    else => fail Rejection.unknown_command
  }
}

pub fn is_pair_line(line: [u8]) -> Bool { line.words().first() is some(word) and word == "PAIR" }

pub fn looks_like_http(line: [u8]) -> Bool {
  line.words().get(2) is some(version) and version.starts_with("HTTP/")
}

// It takes bytes, so that a name that isn't UTF-8 is refused like any other malformed one.
fn parse_class(words: [[u8]]) -> List<Name> {
  // A class is just the names that were given, and has none twice.
  claim if succeeds {
    result.size == words.size
      and (every i, name in result { name.bytes == words[i] })
      and result.all_distinct(name => name)
  }

  if words.size < 2 { fail Rejection.bad_arguments }
  if Set.of(words.map(word => copy word)).size < words.size { fail Rejection.same_student }
  words.map(word => parse_name(word.utf8() else fail Rejection.bad_name))
}

fn parse_game(day: Str, black: Str, white: Str, handicap: Handicap, winner: Str) -> Game {
  if black == white { fail Rejection.same_student }
  Game {
    day: parse_day(day),
    black: parse_name(black),
    white: parse_name(white),
    handicap,
    winner: Winner.from_name(winner) else fail Rejection.bad_winner,
  }
}

fn parse_handicap(stones: Str, komi: Str) -> Handicap {
  count = stones.parse_digits(10) else fail Rejection.bad_stones
  Handicap {
    stones: Stones.of(count) else fail Rejection.bad_stones,
    komi: handicap.parse_komi(komi) else fail Rejection.bad_komi,
  }
}

fn parse_assessment(day: Str, name: Str, rank: Str) -> Assessment {
  Assessment {
    day: parse_day(day),
    name: parse_name(name),
    rank: ranks.parse(rank) else fail Rejection.bad_rank,
  }
}

fn parse_day(word: Str) -> time.Date { time.Date.parse(word) else fail Rejection.bad_date }

fn parse_id(word: Str) -> EntryId { EntryId.of(word) else fail Rejection.bad_id }

fn parse_name(word: Str) -> Name { Name.of(word) else fail Rejection.bad_name }
