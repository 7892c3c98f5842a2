// Runs a request's work in a task of its own, so that running out of memory or time doesn't end
// the connection and lose its session.
import cores
import tasks
import server/listener
import ./rejection { Rejection }
import ./saving { not_confirmed }

// The largest upload takes 6 s in a field of a million stars to the square degree.
const work_limits = tasks.Limits { cpu: :total(30s) }

// Runs work that may be long or large, without holding up other clients. If memory or time runs
// out, only this request fails, and the session is kept.
pub fn compute<T: Copy + Owned>(work: pure fn() -> T fails Rejection) -> Frozen<T> {
  result = tasks.isolated(
    limits: work_limits,
    () => cores.compute(() => Frozen.of(work())),
  ) catch tasks.StopReport(report) {
    match report.reason {
      :memory => fail short_of_memory()
      :cpu => fail Rejection(:limit, "that took too long, so try a smaller radius")
      :panic | :canceled | :shutdown => fail listener.EndReason.stopped(report.reason)
    }
  }

  result else fail listener.EndReason.aborted
}

pub fn short_of_memory() -> Rejection { Rejection(:down, "the server is short of memory") }

// Saving a commit takes much memory, and can't be done in `compute`, whose work has to be pure. If
// memory runs out, only this request fails, though it may have been saved.
pub inline fn run_commit<T: Copy + Owned, E: Copy>(work: concurrent fn() -> T fails E) -> T {
  tasks.isolated(count_frozen: false, work) catch tasks.StopReport(report) {
    if report.reason is :memory { fail not_confirmed(may_be_saved: report.had_side_effect) }
    fail listener.EndReason.stopped(report.reason)
  }
}
