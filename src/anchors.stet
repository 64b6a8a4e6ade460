// Works out which group each student is in, and whether that group is *anchored*, which it is if
// any of its students was assessed. The model and the finished fit both go by this.
import ./chains { are_joined }
import ./evidence { Evidence }
import ./history { History }
import ./ranks { Rank }

// Students can be compared if they have the same `group`. Its `anchor` is the rank of its first
// assessment, by name and then date, and is none if it isn't anchored.
pub data Membership { group: Size, anchor: Rank?, is_assessed: Bool }

// Returns one for each of the history's timelines.
pub fn memberships(history: History) -> List<Membership> {
  claim result.size == history.timelines.size
  claim every evidence: Evidence {
    if history.has_evidence(evidence) { are_of(result, history, evidence) }
  }

  labels = history.group_labels()
  assessed = history.assessed_points.map(point => history.student_at(point))
  anchors = first_ranks(history, labels, assessed)
  prove every evidence: Evidence {
    if history.has_evidence(evidence) {
      every at, timeline in history.timelines {
        anchors.has(labels[at]) == evidence.anchors(timeline.name)
      }
    }
  }

  var is_assessed = List.filled(labels.size, false)
  for student in assessed { is_assessed[student] = true }

  List.filled_by(labels.size, student => Membership {
    group: labels[student],
    anchor: anchors.get(labels[student]),
    is_assessed: is_assessed[student],
  })
}

// Returns each anchored group's anchor, by its label. `assessed` has the student that each of the
// history's assessments is of.
fn first_ranks(history: History, labels: [Size], assessed: [u32]) -> Map<Size, Rank> {
  claim every label: Size {
    result.has(label) == any student in assessed { labels.get(student) == label }
  }

  var ranks = Map<Size, Rank>()
  for at, student in assessed {
    _ = ranks.get_or_insert(labels[student], history.assessments[at].rank)
  }

  ranks
}

// Whether the groups follow the chains of games, and are anchored just where one leads to an
// assessment.
pub spec fn are_of(members: [Membership], history: History, evidence: Evidence) -> Bool {
  members.size == history.timelines.size
    and (every at, timeline in history.timelines {
      (members[at].anchor is not none) == evidence.anchors(timeline.name)
    })
    and every a, first in history.timelines {
      every b, second in history.timelines {
        (members[a].group == members[b].group)
          == are_joined(evidence.games, first.name, second.name)
      }
    }
}
