// Shares out turns at the queries that may have to index the whole region.
import server/slots
import ./surveys { Name }

// How many GAPS, and how many DUTIES, are worked out at once. Each may take about 150 MB.
const turns_at_once = 2

pub table Queue | request: Str {
  gaps          | "GAPS"
  duties        | "DUTIES"
}

// Waits for a turn and does the work in it, or returns none if no turn came. Only one of a
// district's requests is in the queue at a time, so it can't put many ahead of the other
// districts'.
pub fn Queue.take_turn<R>(self, district: Name, timeout: Duration, work: fn() -> R) -> R? {
  try slots.run_when_free("{@request} {district}", () => 1, timeout, () => {
    slots.run_when_free(@request, () => turns_at_once, timeout, work)
  })
}
