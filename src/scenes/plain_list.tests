// Compares the whole server with a plain list of games and assessments, on random runs of requests.
import time
import server/scenarios { close, power_loss, start }
import ../assessments { Assessed, Assessment }
import ../evidence { Evidence, Submission }
import ../games { Game, Winner }
import ../handicap { Handicap }
import ../main { with_server }
import ../plain { Standing }
import ../ranks { Rank }
import ./client { ask, ask_as_teacher, last_line, without_progress }

with scenarios

// There are few ids and students, so that ids are sent again, and groups join and split.
type Id = Int where 0 <= it < 10
type Pupil = Int where 0 <= it < 6
type Few = Int where 0 <= it < 3
type DayIndex = Int where 0 <= it < 8
data Result { id: Id, day: DayIndex, black: Pupil, white: Pupil, stones: Few, winner: Winner }
type Results = List<Result> where it.size <= 5
data Opinion { id: Id, day: DayIndex, pupil: Pupil, rank: Rank }
type Opinions = List<Opinion> where it.size <= 3
type Action = enter(Results) | assess(Opinions) | enter_again | void(Id) | fit | without(Id) | crash
type Actions = List<Action> where it.size <= 12

// The second and third are 365 and 366 days after the first. The last two are too early.
const days: List<Text> = [
  "2020-01-01", "2020-12-31", "2021-01-01", "2020-01-31", "2020-03-01", "1950-01-01", "1949-12-31",
  "1020-01-01",
]

data Academy {
  entries: Map<Id, Submission> = Map(),
  voided: Set<Id> = Set(),
  fit: Int = 0,
  fitted: List<(Id, Submission)> = [],
}

fn date_of(index: DayIndex) -> time.Date {
  time.Date.parse(days[index]) else panic("there's no such day")
}

fn Academy.enter(edit self, result: Result) {
  (day, black, white) = (date_of(result.day), "s{result.black}", "s{result.white}")
  reply = ask_as_teacher(
    "a",
    "GAME g{result.id} {day} {black} {white} {result.stones} 6.5 {result.winner.name}",
  )

  if black == white {
    expect reply == "ERR same_student"
    return
  }

  handicap = Handicap { stones: result.stones, komi: 13 }
  @check_receipt(reply, result.id, day, :game(Game {
    day,
    black,
    white,
    handicap,
    winner: result.winner,
  }))
}

fn Academy.assess(edit self, opinion: Opinion) {
  (day, name) = (date_of(opinion.day), "s{opinion.pupil}")
  reply = ask_as_teacher("a", "ASSESS g{opinion.id} {day} {name} {rank_word(opinion.rank)}")
  @check_receipt(reply, opinion.id, day, :assessment(Assessment { day, name, rank: opinion.rank }))
}

fn rank_word(rank: Rank) -> Text { plain.rank_text(2100 + 100 * rank) }

fn Academy.check_receipt(edit self, reply: Str, id: Id, day: time.Date, submission: Submission) {
  if @entries.get(id) is some(known) {
    again = if @voided.has(id) { "ERR voided" } else { "OK duplicate" }
    expect reply == if known == submission { again } else { "ERR conflict" }
  } else if day.year < 1950 {
    expect reply == "ERR early_date"
  } else {
    expect reply == "OK recorded"
    @entries[id] = submission
  }
}

fn Academy.evidence(self, left_out: Id? = none) -> Evidence {
  var evidence = Evidence {}
  for (id, submission) in @fitted.filter(it => it.0 != left_out) {
    match submission {
      :game(game) => evidence.games.push(game)
      :assessment(it) => evidence.assessments.push(Assessed {
        name: it.name,
        day: it.day,
        id: "g{id}",
        rank: it.rank,
      })
    }
  }

  evidence
}

fn Academy.void(edit self, id: Id) {
  expect ask_as_teacher("a", "VOID g{id}")
    == if @entries.has(id) { "OK voided" } else { "ERR unknown_game" }
  if @entries.has(id) { _ = @voided.add(id) }
}

fn Academy.refit(edit self) {
  @fit = @entries.size + @voided.size
  @fitted = @entries.map((id, entry) => (id, entry)).filter(it => not @voided.has(it.0))
  expect last_line(ask_as_teacher("a", "FIT")) == "OK fit={@fit} {plain.counts(@evidence())}"
}

fn field(line: Str, name: Str) -> Text {
  rest = line.cut_text(" {name}=").1 else panic("there's no {name} in {line}")
  rest.cut(' ').0
}

fn number_in(line: Str, name: Str) -> Int {
  field(line, name).to_int() else panic("{name} isn't a number in {line}")
}

// Rounding accounts for 0.5, and the solver's tolerance for the rest.
fn checked_standing(line: Str, rated: plain.Rated) -> Standing {
  (rating, uncertainty) = (number_in(line, "rating"), number_in(line, "uncertainty"))
  expect (F64(rating) - rated.rating).abs() <= 0.51
  expect (F64(uncertainty) - rated.uncertainty).abs() <= 0.51
  Standing { name: rated.name, rating, uncertainty, day: rated.day }
}

// Each student's numbers in a ranking, once they've been checked against a plain fit.
fn checked_standings(reply: Str, evidence: Evidence) -> List<Standing> {
  plain.fit(evidence.games, evidence.assessments).chunks_by(it => it.name[..]).map(curve => {
    line = reply.lines().first_where(it => it.contains(" name={curve[0].name} ")) else ""
    checked_standing(line, curve[curve.size - 1])
  })
}

fn Academy.check_ranking(self) -> List<Standing> {
  (reply, evidence) = (ask("a", "RANKING"), @evidence())
  shown = checked_standings(reply, evidence)
  var lines = plain.ranking(evidence, shown, _ => "")
  lines.push("OK fit={@fit} {plain.counts(evidence)}")
  expect reply == lines.join("\n")
  shown
}

fn Academy.check_without(self, id: Id) {
  reply = ask_as_teacher("a", "WITHOUT g{id}")
  if not @fitted.any(it => it.0 == id) {
    expect reply == if @entries.has(id) { "ERR not_in_fit" } else { "ERR unknown_game" }
    return
  }

  (played, rest) = (@evidence().games, @evidence(left_out: id))
  (before, shown) = (@check_ranking(), checked_standings(reply, rest))
  var lines = plain.ranking(rest, shown, name => {
    was = before.first_where(it => it.name == name) else panic("{name} is new")
    " was_place={plain.place(played, before, was)} was_rating={was.rating}"
  })

  for was in before {
    if not shown.any(it => it.name == was.name) { lines.push("UNRATED name={was.name}") }
  }

  lines.push("OK fit={@fit} without=g{id} {plain.counts(rest)}")
  expect without_progress(reply) == lines.join("\n")
}

fn Academy.check_curves(self) {
  evidence = @evidence()
  for curve in plain.fit(evidence.games, evidence.assessments).chunks_by(it => it.name[..]) {
    reply = ask("a", "CURVE {curve[0].name}")
    own = evidence.assessments
      .filter(it => it.name == curve[0].name)
      .sorted_by(it => (it.day, it.id[..]))
    listed = own.map(it => "ASSESSED id={it.id} date={it.day} rank={rank_word(it.rank)}\n")
    points = reply.strip_prefix(listed.join("")) else panic("{reply} doesn't list {listed}")
    lines = points.lines()
    expect lines[curve.size..] == ["OK fit={@fit} points={curve.size}"]
    for i, rated in curve {
      shown = checked_standing(lines[i], rated)
      expect lines[i].ends_with(" date={shown.day}{plain.rank_field(evidence, shown)}")
    }
  }
}

// Komi goes by whole points, so a handicap may be off by half of one, which is a 26th of a stone.
// No handicap makes up for a gap over 2,000.
fn check_is_even(reply: Str, gap: Int, ending: Str) {
  komi = field(reply, "komi").to_float() else panic("there's no komi in {reply}")
  stones = F64(max(number_in(reply, "stones"), 1) - 1) + (6.5 - komi) / 13.0
  lead = 100.0 * stones - F64(gap)
  is_largest = reply.contains(" stones=9 komi=-149.5 ")
  expect if gap > 2000 { is_largest } else { lead.abs() <= 100.0 / 26.0 + 1e-9 }
  chance = 1.0 / (1.0 + F64(10).pow(-lead / 400.0))
  expect reply.ends_with(" gap={gap} black_wins={chance.to_fixed(2)}{ending}")
}

fn Academy.check_suggestions(self) {
  shown = @check_ranking().sorted_by(it => (it.rating, it.name[..]))
  evidence = @evidence()
  for i, white in shown {
    names = plain.circle(evidence.games, white.name)
    for black in shown[..i] {
      reply = ask("a", "SUGGEST {white.name} {black.name}")
      stale = plain.stale_field(evidence, black, white)
      if names.has(black.name) {
        expect reply.starts_with("OK fit={@fit} black={black.name} white={white.name} ")
        check_is_even(reply, gap: white.rating - black.rating, ending: stale)
      } else if [black, white].all(it => plain.is_anchored(evidence, it.name)) {
        expect reply.starts_with(
          "OK fit={@fit} incomparable provisional black={black.name} white={white.name} "
        )
        check_is_even(reply, gap: white.rating - black.rating, ending: stale)
      } else {
        expect reply == "OK fit={@fit} incomparable"
      }
    }
  }
}

// A match has to say what SUGGEST does, which `check_suggestions` checks.
fn Academy.check_pairing(self, shown: [Standing], names: [Text]) {
  var waiting = shown.filter(it => names.has(it.name)).sorted_by(it => (-it.rating, it.name[..]))
  var lines = List<Text>()
  while waiting.size >= 2 {
    two = [waiting.remove(0).name, waiting.remove(0).name].sorted()
    fields = ask("a", "SUGGEST {two[0]} {two[1]}").trim_prefix("OK fit={@fit} ")
    who = if fields == "incomparable" { " first={two[0]} second={two[1]}" } else { "" }
    lines.push("MATCH {fields}{who}")
  }

  match_count = lines.size
  for left in waiting { lines.push("BYE name={left.name}") }
  for name in names.sorted() {
    if not shown.any(it => it.name == name) { lines.push("UNRATED name={name}") }
  }

  lines.push("OK fit={@fit} matches={match_count}")
  for order in [names.join(" "), names.reversed().join(" ")] {
    expect ask("a", "PAIR {order}") == lines.join("\n")
  }
}

// Everyone comes, and then each student in turn is away.
fn Academy.check_pairings(self) {
  shown = @check_ranking()
  names: List<Text> = ["s3", "s0", "s5", "s1", "s4", "s2"]
  @check_pairing(shown, names)
  for away in shown { @check_pairing(shown, names.filter(it => it != away.name)) }
}

test "every reply agrees with a plain list of games and assessments" (
  first: Results,
  opinions: Opinions,
  actions: Actions,
) {
  with_server(() => {
    var academy = Academy {}, sent = List<Result>(), given = List<Opinion>()
    for action in [Action.enter(first), :fit, :assess(opinions)] + actions + [:enter_again, :fit] {
      match action {
        :enter(results) => {
          for result in results { academy.enter(result) }
          sent.extend(results)
        }
        :assess(more) => {
          for opinion in more { academy.assess(opinion) }
          given.extend(more)
        }
        :enter_again => {
          for result in sent { academy.enter(result) }
          for opinion in given { academy.assess(opinion) }
        }
        :void(id) => academy.void(id)
        :fit => academy.refit()
        :without(id) => academy.check_without(id)
        :crash => {
          power_loss()
          start([])
          close("a")
        }
      }

      _ = academy.check_ranking()
    }

    for (id, _) in academy.fitted { academy.check_without(id) }

    academy.check_curves()
    academy.check_suggestions()
    academy.check_pairings()
  })
}
