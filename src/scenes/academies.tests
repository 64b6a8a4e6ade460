// Games and assessments that scenes on several subjects start from.
import ./client { ask_as_teacher, last_line, record, refit }

pub const ann_beats_bo = "GAME g1 2020-03-01 ann bo 0 6.5 black"
pub const ann_is_5k = "ASSESS a1 2026-03-01 ann 5k"

// Ann beats Bo twice, and Bo splits two games with Cy, who takes three stones. Di and Eve have only
// played each other.
pub const small_academy: List<Text> = [
  "GAME g1 2020-03-01 ann bo 0 6.5 black",
  "GAME g2 2020-04-01 bo ann 0 6.5 white",
  "GAME g3 2020-03-01 cy bo 3 0.5 black",
  "GAME g4 2020-03-08 cy bo 3 0.5 white",
  "GAME g5 2020-03-01 di eve 0 7 draw",
]

pub fn fit_small_academy() {
  record(small_academy)
  expect last_line(ask_as_teacher("teacher", "FIT")) == "OK fit=5 games=5 students=5"
}

// Ann and Cy are assessed, Bo has played Ann, and Di and Eve have only played each other.
pub fn fit_assessed_academy() {
  record([
    ann_is_5k,
    "GAME g1 2026-03-01 ann bo 0 6.5 black",
    "GAME g2 2026-04-01 bo ann 0 6.5 white",
    "GAME g3 2026-03-01 di eve 0 7 draw",
    "ASSESS a2 2026-04-01 cy 20k",
  ])
  refit()
}

// This rates Ann 1600, Cy 1567, Bo 978, and Di and Eve 839.
pub fn fit_class() {
  record([
    ann_is_5k,
    "GAME g1 2026-03-01 bo ann 2 0.5 white",
    "GAME g2 2026-03-01 cy bo 3 0.5 black",
    "GAME g3 2026-03-08 di cy 5 0.5 white",
    "GAME g4 2026-03-08 eve cy 5 0.5 white",
  ])
  refit()
}

pub const fay_beats_ann = "GAME g5 2026-03-15 fay ann 0 6.5 black"
