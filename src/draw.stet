// Draws loops fairly, by numbering all that qualify and drawing numbers.
import random { Rng }
import ./census
import ./counts { Count }
import ./descent { Descent }
import ./diagram { Diagram }
import ./finder { Finder }
import ./limits { Budget }
import ./log { Log, are_same_trails }
import ./numbering { Pick }
import ./request { Request }
import ./walk { Walk }

// The loops that are found in case others are logged may take this much of the log's allowance.
const extra_loops_bytes = 1 << 20

// A suggestion is kept as a bit for each trail until it's printed.
pub type Draw {
  pub readonly total: Count,      // how many loops qualify
  numbered: Count,                // the same, with the logged loops
  diagrams: List<Diagram>,        // for each search
  descents: List<List<Descent>>,  // for each search
  picks: List<Pick>,
}

// Draws this many different loops, or all of them if there are fewer.
//
// Each car park has a draw of its own, which is mixed with the earlier ones. Numbering all their
// loops together would keep every diagram at once, and a town's would outgrow the default limit.
pub fn Draw.new(request: Request, wanted: Int, edit rng: Rng, limit: Budget) -> Draw {
  claim if succeeds { result.suggestion_count() == min(wanted, result.total) }

  // Each draw and each mix has its own stream, so that wanting more doesn't change how any begins.
  var seeds = copy rng
  (seed, starts) = (seeds.next(), request.network.starts())
  var drawn = Draw.from(starts[0], request, wanted, edit rng, limit)
  for at in 1..starts.size {
    var budget = copy limit
    budget.spend(drawn.keep_only_suggestions())
    var drawing = random.stream(seed, 2 * at), mixing = random.stream(seed, 2 * at + 1)
    more = Draw.from(starts[at], request, wanted, edit drawing, budget)
    drawn = Draw.mixed([drawn, more], wanted, edit mixing)
  }

  drawn
}

// Draws from the loops that belong to a car park, or from all of them if there's none.
fn Draw.from(car_park: Size?, request: Request, wanted: Int, edit rng: Rng, limit: Budget) -> Draw {
  claim if succeeds { result.suggestion_count() == min(wanted, result.total) }

  // The ranks are drawn from all that the groups have.
  claim before numbering.start_descents(numbered, started, _) {
    last distinct_ranks(_, drawn_from, _) returned drawn
      and drawn == started
      and drawn_from == numbering.loops_in(numbered)
  }

  var budget = copy limit
  var loops = Finder(request, car_park, edit budget)
  groups = loops.count(wanted, edit budget)
  numbered = census.exact_total(groups.map(group => group.count))
  logged = walk.logged_loops(request).count(each => car_park is none or each.start == car_park)
  total = numbered - u64(logged)
  size = min(wanted, Int(total))

  // Logged loops have ranks too, and are passed over, which leaves the rest in random order. These
  // ranks are enough even if every logged loop turns up, but usually only the first are followed.
  bytes_each = suggestion_bytes(loops.most_bands())
  loops.spend_each(size, bytes_each, edit budget)
  candidates = loops.start(groups, distinct_ranks(size + logged, Int(numbered), edit rng))
  odds = Odds { logged, fresh: total, most_extra: extra_loops_bytes / bytes_each }
  picks = first_fresh(size, candidates, request.log, odds, edit loops, edit budget)

  (diagrams, descents) = loops.into_found()
  Draw { total, numbered, diagrams, descents, picks }
}

// What a suggestion takes, with its choices in each band, and room for its lists to grow.
fn suggestion_bytes(bands: Size) -> Int { 384 + 4 * bands }

// Returns the first candidates whose loops aren't in the log. It finds their loops in batches.
fn first_fresh(
  size: Int,
  candidates: [Pick],
  log: Log,
  odds: Odds,
  edit loops: Finder,
  edit budget: Budget,
) -> List<Pick> {
  require size >= 0
  claim if succeeds { result.size == size }

  var picks = List<Pick>(), tried = 0
  while picks.size < size {
    missing = size - picks.size
    batch = candidates[tried..].first_items(missing + odds.extra_loops(missing, tried - picks.size))
    if batch.size < missing { panic("every loop that isn't logged is fresh") }
    tried += batch.size
    loops.find(batch, edit budget)
    for pick in batch {
      if odds.logged > 0 and log.has(loops.trails(pick)) {
        loops.forget(pick)
      } else if picks.size < size {
        picks.push(pick)
      }
    }
  }

  picks
}

// How many of the numbered loops are logged and how many aren't, and how many extra a batch may
// have.
data Odds { logged: Int, fresh: Count, most_extra: Int }

// How many loops to find beyond those that are missing, since another batch can take as long as a
// count. It's twice as many as are likely to be logged, and more after bad luck.
fn Odds.extra_loops(self, missing: Int, passed_over: Int) -> Int {
  margin = missing.mul_div(2 * @logged, Int(@fresh), :ceiling) else panic("missing <= fresh")
  min(passed_over + margin, @most_extra)
}

// Frees the searches' memory, and returns how many bytes the suggestions still take.
fn Draw.keep_only_suggestions(edit self) -> Int {
  var bytes = 0
  for edit source in @diagrams { bytes += source.keep_only_trails() }
  bytes + @picks.sum(pick => suggestion_bytes(@diagrams[pick.search].bands.size))
}

// Makes one draw of two that have no loop in common. Ranks are drawn from the loops of both, but
// each only chooses a side. That side's next suggestion is as likely to be any that it has left.
fn Draw.mixed(take sides: [Draw; 2], wanted: Int, edit rng: Rng) -> Draw {
  claim if succeeds { result.total == (old sides)[0].total + (old sides)[1].total }
  claim if succeeds { result.suggestion_count() == min(wanted, result.total) }

  numbered = census.exact_total([sides[0].numbered, sides[1].numbered])
  total = sides[0].total + sides[1].total
  var diagrams = List<Diagram>(), descents = List<List<Descent>>(), picks = List<Pick>()
  var taken = [0, 0], moved_to = Map<(Int, Size), Size>()
  for rank in distinct_ranks(min(wanted, Int(total)), Int(total), edit rng) {
    at = Int(rank >= Int(sides[0].total))
    edit side = sides[at]
    pick = side.picks[taken[at]]
    taken[at] += 1

    place = moved_to.get_or_insert((at, pick.search), diagrams.size)
    if place == diagrams.size {
      diagrams.push(replace(edit side.diagrams[pick.search], Diagram { bands: [] }))
      descents.push([])
    }

    picks.push(Pick { search: place, descent: descents[place].size })
    descents[place].push(replace(edit side.descents[pick.search][pick.descent], Descent(0, 0)))
  }

  Draw { total, numbered, diagrams, descents, picks }
}

pub fn Draw.suggestion_count(self) -> Size { @picks.size }

pub fn Draw.suggestion(self, request: Request, at: Size) -> Walk {
  claim request.lengths.low <= result.length <= request.lengths.high
  claim every walked in request.log.walks { not are_same_trails(walked, result.trails) }
  claim request.familiar_length(result.trails) <= request.max_familiar
  claim result.junctions.first() == result.junctions.last()
  claim request.network.car_parks.is_empty() or request.network.car_parks.has(result.junctions[0])

  pick = @picks[at]
  trails = @descents[pick.search][pick.descent].trails(@diagrams[pick.search])
  Walk.along(request, trails)
}

// Returns the start of a Fisher-Yates shuffle of 0..total. Only the items that moved are stored.
fn distinct_ranks(size: Int, total: Int, edit rng: Rng) -> List<Int> {
  require 0 <= size <= total
  claim result.size == size and every rank in result { 0 <= rank < total }
  claim every later in 0..size, earlier in 0..later { result[earlier] != result[later] }

  var ranks = List<Int>(), moved = Map<Int, Int>()
  for at in 0..size {
    invariant every left in at..total { 0 <= rank_at(moved, left) < total }
    invariant every left in at..total, done in 0..at { rank_at(moved, left) != ranks[done] }
    invariant every a in at..total, b in at..total {
      a == b or rank_at(moved, a) != rank_at(moved, b)
    }

    other = at + rng.below(total - at)
    ranks.push(rank_at(moved, other))
    moved[other] = rank_at(moved, at)
  }

  ranks
}

fn rank_at(moved: Map<Int, Int>, position: Int) -> Int { moved.get(position) else position }
