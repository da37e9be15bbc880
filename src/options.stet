// A run's options, as they're read from the command line. The comments beside them are its help.
import cli
import ./clocks { Tolerance }
import ./spans { Span }

pub data Options {
  wait: Span = 10s,      // how long to hold a reading for a quiet checkpoint
  max_lag: Span = 1m,    // how much longer to hold it for one that's sending, but is behind
  max_ahead: Span = 1m,  // a time that's further ahead of this machine's is from a bad clock
  max_age: Span = 24h,   // and so is a time that's further behind
  // don't announce a bib again at one checkpoint until this has gone by
  once_within: Span? = none,
}

pub Options is cli.Cli { once_within as "--once-within SPAN" }

// The part that's journaled with each run, for the results to judge its readings by.
pub fn Options.tolerance(self) -> Tolerance {
  Tolerance { max_ahead: @max_ahead, max_age: @max_age }
}
