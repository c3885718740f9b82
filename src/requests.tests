import ./diary { Diary }
import ./histogram { Window }
import ./log { Log }
import ./model { Park }
import ./network { Network }
import ./request { Request }

// The request that the model's park and diary stand for.
pub fn request_of(park: Park, past: Diary, lengths: Window) -> Request {
  var network = Network.parse(park.text())
  for name in park.car_parks { network.add_car_park(name) }
  var log = Log()
  log.add(past.text(park), network, past.recent)
  Request { network, lengths, log, max_familiar: past.max_familiar }
}
