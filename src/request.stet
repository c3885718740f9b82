// All that decides whether a loop qualifies.
import ./histogram { Window }
import ./log { Log }
import ./network { Network }

// The network has the closures and the places to pass.
pub data Request { network: Network, lengths: Window = histogram.any_length, log: Log = Log() }

pub fn Request.familiar_length(self, trails: [Size]) -> Int {
  trails.sum(at => if @log.familiar.has(at) { @network.trails[at].length } else { 0 })
}
