// Keeps enough memory free for all of the sessions to be committed, one at a time and in any order.
// Connections share this, so it's only ever told sizes.
import tasks
import server/config
import ./session { Image }
import ./stars { Name }

// The bytes that a commit takes. `peak` is while it runs, and `lasting` is how much more may be in
// use afterward, since a history can be larger than the session that it replaces.
pub type Cost { peak: Int = 0, lasting: Int = 0 }

fn Cost.plus(self, other: Cost) -> Cost {
  Cost { peak: @peak + other.peak, lasting: @lasting + other.lasting }
}

fn Cost.minus(self, other: Cost) -> Cost {
  Cost { peak: @peak - other.peak, lasting: @lasting - other.lasting }
}

// An image's part of a commit, at most, whatever is decided about its detections. The numbers were
// measured and rounded up, and test/room_to_commit.py checks that they're enough.
pub fn cost_to_commit(student: Name, image: Image) -> Cost {
  readings = image.matches.all.size

  // Each reading's key has the names of its star, its student and its image.
  name_bytes = readings * (student.size + image.name.size)
    + image.matches.all.sum(each => each.candidates.max_by(star => star.id.size)?.id.size else 0)
  Cost {
    peak: 2_048 + 450 * readings + 3 * name_bytes,
    lasting: 1_024 + 32 * readings + name_bytes,
  }
}

// The bytes that have to be free. In the worst order, the largest commit comes last.
fn room_for(costs: [Cost]) -> Int {
  costs.sum(cost => cost.lasting) + (costs.map(cost => cost.peak).max() else 0)
}

pub shared port Room = Ledger { try_reserve, release, release_all }

// Picks out one connection's reservations.
pub type Account = distinct tasks.Notify

// Releases an account's reservations, however its connection ends.
pub unique type Lease { pub readonly account: Account } cleanup Room.release_all(account)

pub fn Lease.new() -> Lease { Lease { account: Account(tasks.Notify.new()) } }

pub type Ledger { costs: Map<Account, Cost> = Map() }

pub fn Ledger.new() -> Ledger { Ledger {} }

// Returns false, and reserves nothing, if any session might then have no room for its commit.
fn Ledger.try_reserve(edit self, account: Account, cost: Cost) -> Bool uses tasks {
  edit total = @costs.get_or_insert(account, Cost {})
  total = total.plus(cost)
  fits = config.has_memory_for_growth(room_for(@costs.values()))
  if not fits { @release(account, cost) }
  fits
}

fn Ledger.release(edit self, account: Account, cost: Cost) {
  if edit @costs.get(account) is some(total) { total = total.minus(cost) }
}

fn Ledger.release_all(edit self, account: Account) { @costs.swap_remove(account) }
