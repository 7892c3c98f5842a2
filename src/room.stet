// Keeps enough memory free for all of the sessions to be committed, one at a time and in any order.
// Connections share this, so it's only ever told sizes.
import tasks
import server/config
import ./costs { Cost, room_for, size_of_histories }
import ./state { State }

pub shared port Room = Ledger { open_account, try_reserve, release, release_all, grow_histories }

// Picks out one connection's reservations.
pub type Account = distinct Int

// Releases an account's reservations, however its connection ends.
pub unique type Lease { pub readonly account: Account } cleanup Room.release_all(account)

pub type Ledger { history_size: Int, costs: Map<Account, Cost> = Map(), opened_so_far: Int = 0 }

pub fn Ledger.new(state: State) -> Ledger { Ledger { history_size: size_of_histories(state) } }

fn Ledger.open_account(edit self) -> Lease {
  @opened_so_far += 1
  Lease { account: Account(@opened_so_far) }
}

// Returns false, and reserves nothing, if any session might then have no room for its commit.
fn Ledger.try_reserve(edit self, account: Account, cost: Cost) -> Bool uses tasks {
  @costs.get_or_insert(account, Cost {}).add(cost)
  fits = config.has_memory_for_growth(room_for(@costs.values(), @history_size))
  if not fits { @release(account, cost) }
  fits
}

fn Ledger.release(edit self, account: Account, cost: Cost) {
  if edit @costs.get(account) is some(total) { total.subtract(cost) }
}

fn Ledger.release_all(edit self, account: Account) { @costs.swap_remove(account) }

fn Ledger.grow_histories(edit self, size: Int) { @history_size += size }
