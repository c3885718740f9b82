import ./log { Log }

// Two triangles that meet at c, a second trail from a to b, and a ring.
const bowtie = """
  junction a b c d e
  trail ab a b 1
  trail bc b c 2
  trail ca c a 3
  trail cd c d 4
  trail de d e 5
  trail ec e c 6
  trail ba b a 7
  trail ring e e 8
  """

fn directions(trails: [Size], line: Str = "") -> Text {
  network = Network.parse("{bowtie}\n{line}")
  walk = Walk.along(Request { network }, trails)
  "{walk.length}: {walk.directions(network)}"
}

test "trails are put in walking order" {
  expect directions([2, 0, 1]) == "6: a -ab-> b -bc-> c -ca-> a"
  expect directions([2, 0, 1], "pass c b") == "6: c -bc-> b -ab-> a -ca-> c"
  expect directions([6, 0]) == "8: a -ab-> b -ba-> a"
  expect directions([7]) == "8: e -ring-> e"
}

test "the check rejects whatever isn't one loop" {
  not_loops: List<(List<Size>, List<Size>)> = [
    ([0], []),                                    // standing still
    ([0, 1, 2], [0, 1]),                          // not coming back
    ([0, 1, 0], [0, 0]),                          // out and back
    ([0, 1, 2, 0], [0, 1, 3]),                    // a jump
    ([0, 1, 2, 3, 4, 2, 0], [0, 1, 3, 4, 5, 2]),  // a figure of eight
    ([2, 3, 4, 2, 0, 1, 2], [3, 4, 5, 2, 0, 1]),  // the same, from its middle
  ]
  for (junctions, trails) in not_loops {
    expect not is_one_loop(Network.parse(bowtie), Walk { junctions, trails, length: 0 })
  }
}

test "the checks reject a closure, and a missed place" {
  walk = Walk.along(Request { network: Network.parse(bowtie) }, [0, 1, 2])
  expect not avoids_closures(Network.parse("{bowtie}\nclose {each("a", "bc")}"), walk)
  expect not passes_every_place(Network.parse("{bowtie}\npass a {each("d", "ba")}"), walk)
}

test "the check takes a length at either end of the range, and rejects one just outside" {
  request = Request { network: Network.parse(bowtie), lengths: Window { low: 6, high: 6 } }
  walk = Walk.along(request, [0, 1, 2])
  expect not is_in_range(each(Window { low: 0, high: 5 }, Window { low: 7, high: 99 }), walk)
}

test "the check takes a familiar length at the limit, and rejects one just over" {
  network = Network.parse(bowtie)
  var log = Log()
  log.add("0 b -bc-> c -cd-> d -cd-> c -ca-> a", network, 1)
  walk = Walk.along(Request { network, log, max_familiar: 5 }, [0, 1, 2])
  expect not is_fresh_enough(Request { network, log, max_familiar: 4 }, walk)
}

fn with_car_parks(names: Str, line: Str = "") -> Network {
  var network = Network.parse("{bowtie}\n{line}")
  for name in names.words() { network.add_car_park(name) }
  network
}

test "a loop starts at the first car park that's on it, even if it must pass somewhere else" {
  network = with_car_parks(each("c", "c a", "e c b", "c b c"), each("", "pass b"))
  expect Walk.along(Request { network }, [2, 0, 1]).directions(network)
    == "c -bc-> b -ab-> a -ca-> c"
}

test "the check rejects a start that isn't a car park" {
  walk = Walk.along(Request { network: Network.parse(bowtie) }, [0, 1, 2])
  expect not has_allowed_start(with_car_parks(each("b", "d e")), walk)
}

test "a logged loop would only qualify if it passes a car park" {
  network = with_car_parks("d e")
  var log = Log()
  log.add("0 a -ab-> b -ba-> a\n0 c -cd-> d -de-> e -ec-> c", network, 0)
  expect logged_loops(Request { network, log }).map(logged => logged.length) == [15]
}
