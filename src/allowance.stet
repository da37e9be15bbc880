// Limits how fast one checkpoint can fill the merger's memory and disk, since running out of either
// would stop them all. A checkpoint that's over its allowance loses nothing: its pipe isn't read
// for a while, so its writer waits.
import ./lines { Message }

// Both are far beyond a real checkpoint, which has some 60,000 runners, and 50 in its worst second.
pub const burst_lines = 500_000
pub const lines_per_second = 2000

const line_cost = 1s / lines_per_second
const usual_line_bytes = 32

// `paid_off` is when the checkpoint will have its whole burst again.
pub type Allowance { paid_off: MonotonicTime }

pub fn Allowance.new(now: MonotonicTime) -> Allowance { Allowance { paid_off: now } }

pub fn Allowance.charge(edit self, message: Message, now: MonotonicTime) {
  lines = match message {
    :reading(_) => 1
    :scrap(scrap) => 1 + scrap.bytes.size / usual_line_bytes
    :heartbeat(_) => 0  // It isn't stored.
  }

  @paid_off = max(@paid_off, now) + line_cost * lines
}

pub fn Allowance.is_spent(self, now: MonotonicTime) -> Bool {
  @paid_off - now > line_cost * burst_lines
}
