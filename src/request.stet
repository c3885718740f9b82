// All that decides whether a loop qualifies.
import ./histogram { Window }
import ./log { Log }
import ./network { Length, Network }

// The network has the closures, the places to pass and the car parks.
pub data Request {
  network: Network,
  lengths: Window = histogram.any_length,
  log: Log = Log(),
  max_familiar: Length = Int.max_value(),
}

pub fn Request.familiar_length(self, trails: [Size]) -> Length {
  claim result == trails.filter(at => @log.familiar.has(at)).sum(at => @network.trails[at].length)

  var length: Length = 0
  for done, at in trails {
    invariant length == trails[..done]
      .filter(each => @log.familiar.has(each))
      .sum(each => @network.trails[each].length)

    if @log.familiar.has(at) { length += @network.trails[at].length }
  }

  length
}
