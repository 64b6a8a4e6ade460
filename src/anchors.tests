import ./samples { assessed, win }
import ./tallies

test "a group's anchor is its first assessment, by name and then date" {
  played = [win(0, "ann", "bo"), win(0, "cy", "bo"), win(0, "di", "eve")]
  all = [assessed(0, "cy", "1d"), assessed(9, "bo", "2k"), assessed(5, "bo", "3k")]
  expect memberships(History(tallies.tally(played), all.sorted())) == [
    Membership { group: 0, anchor: -3, is_assessed: false },
    Membership { group: 0, anchor: -3, is_assessed: true },
    Membership { group: 0, anchor: -3, is_assessed: true },
    Membership { group: 3, anchor: none, is_assessed: false },
    Membership { group: 3, anchor: none, is_assessed: false },
  ]
}
