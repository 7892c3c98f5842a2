// Keeps enough memory free for all of the sessions to be committed, one at a time and in any order.
// Connections share this, so it's only ever told sizes.
import tasks
import server/config
import ./session { Image }
import ./stars { Name }
import ./state { State }
import ./submission { Submission }

// The sizes in this file are in bytes. They were measured, and rounded to the safe side, and
// test/memory_for_commits.py and slow/many_nights.py check them.
const min_session_size_per_reading = 180
const max_copied_per_reading = 16 << 10

// What readings take in the histories. Each one's key has the names of its star, its student and
// its image, and `names` is the size of them all.
fn saved_size(readings: Int, names: Int) -> Int { 24 * readings + names * 4 / 3 }

pub fn size_in_histories(student: Name, submitted: Submission) -> Int {
  names = submitted.readings.sum(each => each.star.size + student.size + submitted.image.size)
  saved_size(submitted.readings.size, names)
}

// What a commit takes. `peak` is while it runs, and `lasting` is what the other commits may have to
// do without, whether they come before it or after.
pub type Cost { readings: Int = 0, peak: Int = 0, lasting: Int = 0 }

fn Cost.add(edit self, other: Cost) {
  @readings += other.readings
  @peak += other.peak
  @lasting += other.lasting
}

fn Cost.subtract(edit self, other: Cost) {
  @readings -= other.readings
  @peak -= other.peak
  @lasting -= other.lasting
}

// An image's part of a commit, at most, whatever is decided about its detections.
pub fn cost_to_commit(student: Name, image: Image) -> Cost {
  readings = image.matches.all.size
  names = readings * (student.size + image.name.size)
    + image.matches.all.sum(each => each.candidates.max_by(star => star.id.size)?.id.size else 0)

  // Until the commit, decisions can spread the session over more memory. Afterward the session is
  // freed, but its readings are in the histories, where later commits may copy them.
  growth_before = 64 * readings
  growth_after = 2 * saved_size(readings, names) - min_session_size_per_reading * readings
  Cost {
    readings,
    peak: 2_048 + 450 * readings + 3 * names,
    lasting: 1_024 + max(growth_before, growth_after),
  }
}

// How much has to be free, for any one of the commits to fit after all the others. Those copy the
// parts of the histories that they add to, and the store takes a while to free the old ones.
fn room_for(costs: [Cost], history_size: Int) -> Int {
  readings = costs.sum(cost => cost.readings)
  needs = costs.map(
    last => last.peak + min(history_size, max_copied_per_reading * (readings - last.readings))
  )
  costs.sum(cost => cost.lasting) + (needs.max() else 0)
}

// ## The ledger

pub shared port Room = Ledger { try_reserve, release, release_all, grow_histories }

// Picks out one connection's reservations.
pub type Account = distinct tasks.Notify

// Releases an account's reservations, however its connection ends.
pub unique type Lease { pub readonly account: Account } cleanup Room.release_all(account)

pub fn Lease.new() -> Lease { Lease { account: Account(tasks.Notify.new()) } }

pub type Ledger { history_size: Int, costs: Map<Account, Cost> = Map() }

pub fn Ledger.new(state: State) -> Ledger {
  var names = 0
  for row in state.readings.all() {
    (star, _, student, image) = row.key()
    names += star.size + student.size + image.size
  }

  Ledger { history_size: saved_size(state.readings.size(), names) }
}

// Returns false, and reserves nothing, if any session might then have no room for its commit.
fn Ledger.try_reserve(edit self, account: Account, cost: Cost) -> Bool uses tasks {
  @costs.get_or_insert(account, Cost {}).add(cost)
  fits = config.has_memory_for_growth(room_for(@costs.values(), @history_size))
  if not fits { @release(account, cost) }
  fits
}

fn Ledger.release(edit self, account: Account, cost: Cost) {
  if edit @costs.get(account) is some(total) { total.subtract(cost) }
}

fn Ledger.release_all(edit self, account: Account) { @costs.swap_remove(account) }

fn Ledger.grow_histories(edit self, size: Int) { @history_size += size }
