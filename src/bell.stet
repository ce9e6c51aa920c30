// Tells watching connections when there may be news. The news itself is in the contest's state, so
// watchers all get it in the same order, and only once it's saved.
import tasks

pub const rung = tasks.Notify.new()

pub shared port Bell = Counter { ring, rings }
pub type Counter { count: Int = 0 }

pub fn new() -> Counter { Counter {} }

pub fn Counter.ring(edit self) {
  @count += 1
  rung.wake_all()
}

pub fn Counter.rings(self) -> Int { @count }

// Dropping this rings the bell, however the work that it was held for ends.
pub unique type PendingRing {} cleanup Bell.ring()

pub fn ring_afterward() -> PendingRing { PendingRing {} }
