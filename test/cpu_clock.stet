// The clock for the scripts that time something, which a busy machine disturbs least.

import runtime

pub fn cpu_time() -> Duration {
  1us * (runtime.read(:cpu_micros) else panic("a native program counts its time"))
}
