// A game's result, as a teacher submits it. Each range is part of a type, so it's checked once,
// where it's read from a request or from the disk.
import time
import ./handicap { Handicap }
import ./names { Name }

pub type Winner = black | white | draw

pub data Game { day: time.Date, black: Name, white: Name, handicap: Handicap, winner: Winner }
  where black != white

pub spec fn Game.was_played_by(self, name: Str, day: time.Date) -> Bool {
  @day == day and (@black == name or @white == name)
}
