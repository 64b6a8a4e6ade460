// What the connections share with the fitter: the fit that answers come from, and news of the next.
must only panic explicitly

import tasks
import ./fits { Fit }
import ./fitting { Progress }
import ./state { Revision }

// This is woken whenever the news changes.
pub const changed = tasks.Notify.new()

// A call takes one of these and reads nothing else, so a newer fit can't get into its answer.
pub data Published { revision: Revision, fit: Frozen<Fit> }

pub data Report { revision: Revision, progress: Progress }

// Later reports have greater positions.
pub fn Report.position(self) -> (Int, Int) { (@revision, @progress.round) }

// The fitter has work to do while `wanted` is ahead of `published`.
pub data News { published: Revision, wanted: Revision, reports: List<Report> }

pub shared port Board = Notices { latest, news, want, report, publish, give_up }

pub type Notices {
  published: Published,
  wanted: Revision = 0,
  reports: List<Report> = [],  // all those of the latest fit, so that a caller misses none
}
  // Answers never go back to an older fit.
  claim every method { @published.revision >= old @published.revision }

pub fn Notices.new(published: Published) -> Notices { Notices { published } }

fn Notices.latest(self) -> Published { @published }

fn Notices.news(self) -> News {
  News { published: @published.revision, wanted: @wanted, reports: @reports }
}

fn Notices.want(edit self, revision: Revision) {
  @wanted = max(@wanted, revision)
  changed.wake_all()
}

fn Notices.report(edit self, report: Report) {
  if report.progress.round == 0 { @reports.clear() }
  @reports.push(report)
  changed.wake_all()
}

fn Notices.publish(edit self, published: Published) {
  if published.revision > @published.revision { @published = published }
  changed.wake_all()
}

// A request for a later revision stands, since that fit hasn't been tried.
fn Notices.give_up(edit self, tried: Revision) {
  if @wanted <= tried { @wanted = @published.revision }
  @reports.clear()
  changed.wake_all()
}
