// Records each half's completions, and decides when a request is done.
import ./disk { Micros }
import ./protocol { Half, Operation }

pub type ServedBy = one(Half) | both

pub data Outcome { served_by: ServedBy, done: Micros }

// At the moment `at`, a read joined the one whose index is `source`, which this half had been
// sent and hadn't completed.
pub data Share { source: Size, half: Half, at: Micros }

// When each half completed one request. Neither completes a read that shares an answer.
pub type Progress {
  pub readonly operation: Operation,
  pub readonly on_a: Micros? = none,
  pub readonly on_b: Micros? = none,
}
  // No read is completed by both halves.
  claim @operation == :write or @on_a is none or @on_b is none

pub fn Progress.new(operation: Operation) -> Progress {
  claim result.operation == operation and result.on_a is none and result.on_b is none

  Progress { operation }
}

pub spec fn Progress.on(self, half: Half) -> Micros? {
  if half == :a { @on_a } else { @on_b }
}

fn Progress.awaits(self, half: Half) -> Bool {
  match (@operation, half) {
    (:read, _) => @on_a is none and @on_b is none
    (:write, :a) => @on_a is none
    (:write, :b) => @on_b is none
  }
}

pub fn Progress.complete(edit self, half: Half, now: Micros) {
  // This is both proved of each caller and checked on each call.
  require @awaits(half)
  proved require @awaits(half)
  claim @on_a == if half == :a { now } else { old @on_a }
  claim @on_b == if half == :b { now } else { old @on_b }

  match half {
    :a => @on_a = now
    :b => @on_b = now
  }
}

// Returns none until the request is done.
pub fn Progress.outcome(self) -> Outcome? {
  // A write is done once both halves have completed it, and no sooner.
  claim if @operation == :write {
    if @on_a is some(a) and @on_b is some(b) {
      result == Outcome { served_by: :both, done: max(a, b) }
    } else {
      result is none
    }
  }

  // A read is done when its one half has completed it.
  claim if @operation == :read {
    if @on_a is some(done) {
      result == Outcome { served_by: :one(:a), done }
    } else if @on_b is some(done) {
      result == Outcome { served_by: :one(:b), done }
    } else {
      result is none
    }
  }

  match (@operation, @on_a, @on_b) {
    (:write, some(a), some(b)) => Outcome { served_by: :both, done: max(a, b) }
    (:read, some(done), _) => Outcome { served_by: :one(:a), done }
    (:read, _, some(done)) => Outcome { served_by: :one(:b), done }
    else => none
  }
}

// Call this once the halves have nothing left to do. `shares` has the reads that weren't sent, by
// index.
pub fn outcomes(ledger: [Progress], shares: Map<Size, Share>) -> List<Outcome> {
  proved require every index in 0..ledger.size {
    ledger.get(answered_by(index, shares))?.outcome() is not none
  }

  claim result.size == ledger.size
  claim every index in 0..ledger.size {
    ledger[shares.get(index)?.source else index].outcome() == result[index]
  }

  List.filled_by(ledger.size, index => {
    ledger[answered_by(index, shares)].outcome() else panic("a request was never completed")
  })
}

// The index of the request that was sent for this one.
fn answered_by(index: Size, shares: Map<Size, Share>) -> Size {
  shares.get(index)?.source else index
}
