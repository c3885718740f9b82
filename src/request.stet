// All that decides whether a loop qualifies.
import ./histogram { Window }
import ./log { Log }
import ./network { Network }

// The network has the closures and the places to pass.
pub data Request { network: Network, lengths: Window = histogram.any_length, log: Log = Log() }
