// The tasks that a node has lent, or those that it has borrowed. Each end keeps its own record.
import ./message { NodeId }
import ./task_path { TaskPath, is_within }

pub data Loan {
  path: Frozen<TaskPath>,  // Every heartbeat names it, so they share one copy.
  peer: NodeId,
  life: Int,  // the peer's, when the loan was opened or last renewed
  renewed_at: Int,
}

pub type Loans {
  pub readonly all: List<Loan>,
  oldest: Int = Int.max_value(),  // No loan was last renewed before this.
}

pub fn Loans.new() -> Loans { Loans { all: [] } }

pub fn Loans.open(edit self, path: TaskPath, peer: NodeId, life: Int, now: Int) {
  @all.push(Loan { path: Frozen.of(path), peer, life, renewed_at: now })
  @oldest = min(@oldest, now)
}

pub fn Loans.has(self, path: [Int], peer: NodeId) -> Bool {
  @all.any(loan => loan.peer == peer and loan.path.value == path)
}

pub fn Loans.paths_with(self, peer: NodeId) -> List<Frozen<TaskPath>> {
  @all.filter_map(loan => if loan.peer == peer { loan.path } else { none })
}

// Returns the loans whose tasks have this one as a part.
pub fn Loans.over(self, path: [Int]) -> List<Loan> {
  @all.filter(loan => is_within(path, loan.path.value))
}

pub fn Loans.renew(edit self, paths: [Frozen<TaskPath>], peer: NodeId, life: Int, now: Int) {
  var position = -1  // Both ends nearly always list their loans in the same order.
  for edit loan in @all {
    if loan.peer != peer { continue }
    position += 1
    if paths.get(position) == loan.path or paths.has(loan.path) {
      loan.life = life
      loan.renewed_at = now
    }
  }
}

// Returns false if there was no such loan.
pub fn Loans.end(edit self, path: [Int], peer: NodeId) -> Bool {
  not @end_where(loan => loan.peer == peer and loan.path.value == path).is_empty()
}

pub fn Loans.end_with(edit self, peer: NodeId) -> List<Loan> {
  @end_where(loan => loan.peer == peer)
}

pub fn Loans.end_within(edit self, top: [Int]) -> List<Loan> {
  @end_where(loan => is_within(loan.path.value, top))
}

pub fn Loans.end_older_than(edit self, tick: Int) -> List<Loan> {
  if tick <= @oldest { return [] }
  ended = @end_where(loan => loan.renewed_at < tick)
  @oldest = @all.min_by(loan => loan.renewed_at)?.renewed_at else Int.max_value()
  ended
}

fn Loans.end_where(edit self, is_over: fn(Loan) -> Bool) -> List<Loan> {
  ended = @all.filter(is_over)
  @all.retain(loan => not is_over(loan))
  ended
}
