// All that decides whether a loop qualifies.
import ./histogram { Window }
import ./log { Log }
import ./network { Length, Network }

// The network has the closures and the places to pass.
pub data Request {
  network: Network,
  lengths: Window = histogram.any_length,
  log: Log = Log(),
  max_familiar: Length = Int.max_value(),
}

pub fn Request.familiar_length(self, trails: [Size]) -> Length {
  trails.sum(at => if @log.familiar.has(at) { @network.trails[at].length } else { 0 })
}
