// The best total of any finished walk, which is all that the page saves.
import storage

live slot = storage.slot("best-walk", 0)

pub fn record(total: Int) { @slot.change(best => best = max(best, total)) }

// The walk at hand counts even if its total couldn't be saved.
pub fn counting(total: Int) -> Int { max(@slot.value, total) }
