// Turns the model's parks and diaries into what the program's stages take.
import ./blocks { Block }
import ./diary { Diary }
import ./histogram { Window }
import ./limits { Budget }
import ./log { Log }
import ./model { Park }
import ./network { Network }
import ./request { Request }

pub const plenty = Budget { bytes_left: 1 << 30 }

pub fn network_of(park: Park) -> Network {
  var network = Network.parse(park.text())
  for name in park.car_parks { network.add_car_park(name) }
  network
}

// The blocks that are searched if there's no car park.
pub fn blocks_of(park: Park) -> List<Block> { blocks.to_search(network_of(park)) }

pub fn request_of(park: Park, past: Diary, lengths: Window) -> Request {
  network = network_of(park)
  var log = Log()
  log.add(past.text(park), network, past.recent)
  Request { network, lengths, log, max_familiar: past.max_familiar }
}
