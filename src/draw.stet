// Draws loops fairly, by numbering all that qualify and drawing numbers.
import random { Rng }
import ./blocks
import ./census
import ./checkpoints { Checkpoints }
import ./counts { Count }
import ./descent { Descent }
import ./diagram { Diagram }
import ./histogram { Window }
import ./limits { Budget }
import ./log { are_same_trails }
import ./numbering { Group, Pick }
import ./request { Request }
import ./search { Search }
import ./walk { Walk }

// What a group and a suggestion take, with room for the lists that hold them to grow.
const group_bytes = 128
const suggestion_bytes = 384
const choices_bytes = 4

// The loops that are found in case others are logged may take this much of the log's allowance.
const spare_bytes = 1 << 20

// A suggestion is kept as a bit for each trail until it's printed.
pub type Draw {
  pub readonly total: Count,      // how many loops qualify
  numbered: Count,                // the same, with the logged loops
  diagrams: List<Diagram>,        // for each search
  descents: List<List<Descent>>,  // for each search
  picks: List<Pick>,
}

// Draws this many different loops, or all of them if there are fewer.
//
// Each car park has a draw of its own, which is mixed with the earlier ones. Numbering all their
// loops together would keep every diagram at once, and a town's would outgrow the default limit.
pub fn Draw.new(request: Request, wanted: Int, edit rng: Rng, limit: Budget) -> Draw {
  claim if succeeds { result.suggestion_count() == min(wanted, result.total) }

  // Each draw and each mix has its own stream, so that wanting more doesn't change how any begins.
  var seeds = copy rng
  (seed, starts) = (seeds.next(), request.network.starts())
  var drawn = Draw.from(starts[0], request, wanted, edit rng, limit)
  for at in 1..starts.size {
    var budget = copy limit
    budget.spend(drawn.keep_only_suggestions())
    var drawing = random.stream(seed, 2 * at), mixing = random.stream(seed, 2 * at + 1)
    more = Draw.from(starts[at], request, wanted, edit drawing, budget)
    drawn = Draw.mixed([drawn, more], wanted, edit mixing)
  }

  drawn
}

// Draws from the loops that belong to a car park, or from all of them if there's none.
fn Draw.from(car_park: Size?, request: Request, wanted: Int, edit rng: Rng, limit: Budget) -> Draw {
  claim if succeeds { result.suggestion_count() == min(wanted, result.total) }

  // The ranks are drawn from all that the groups have.
  claim before numbering.start_descents(numbered, started, _) {
    last distinct_ranks(_, drawn_from, _) returned drawn
      and drawn == started
      and drawn_from == numbering.loops_in(numbered)
  }

  var budget = copy limit, searches = List<Search>(), groups = List<Group>()
  for block in take blocks.to_search(request.network, car_park) {
    searches.push(Search.of(block, request, :any_way, edit budget))
  }

  // Counting leaves some layers that descents can use. They're kept for the largest search, which
  // is counted last so that they take no room from the others.
  var kept: Checkpoints? = none
  by_size = smallest_first(searches)
  for at in by_size {
    if kept.take() is some(unused) { unused.free(edit budget) }
    (rows, layers) = searches[at].count(if at == by_size.last() { wanted } else { 0 }, edit budget)
    kept = layers
    spend_each(rows.size, group_bytes, edit kept, edit budget)
    for row in rows {
      groups.push(Group { search: at, length: row.length / searches[at].unit, count: row.count })
    }
  }

  groups.sort_by_int(group => group.search)
  numbered = census.exact_total(groups.map(group => group.count))
  logged = walk.logged_loops(request).count(each => car_park is none or each.start == car_park)
  total = numbered - u64(logged)
  size = min(wanted, Int(total))
  most_bands = searches.map(each => each.diagram.bands.size).max() else 0
  bytes_each = suggestion_bytes + choices_bytes * most_bands
  spend_each(size, bytes_each, edit kept, edit budget)

  // Logged loops have ranks too, and are passed over, which leaves the rest in random order. These
  // ranks are enough even if every logged loop turns up, but usually only the first are followed.
  ranks = distinct_ranks(size + logged, Int(numbered), edit rng)
  var descents = List.filled(searches.size, List<Descent>())
  candidates = numbering.start_descents(groups, ranks, edit descents)
  var picks = List<Pick>(), tried = 0
  while picks.size < size {
    missing = size - picks.size
    spares = min(spares_for(missing, tried - picks.size, logged, total), spare_bytes / bytes_each)
    batch = candidates[tried..].first_items(missing + spares)
    if batch.size < missing { panic("every loop that isn't logged is fresh") }
    tried += batch.size
    finish(batch, searches, edit descents, kept.take(), by_size, edit budget)
    for pick in batch {
      edit found = descents[pick.search][pick.descent]
      if logged > 0 and request.log.has(found.trails(searches[pick.search].diagram)) {
        found.forget_choices()
      } else if picks.size < size {
        picks.push(pick)
      }
    }
  }

  var diagrams = List<Diagram>()
  for searched in take searches { diagrams.push(searched.diagram) }
  Draw { total, numbered, diagrams, descents, picks }
}

fn spend_each(count: Int, bytes: Int, edit kept: Checkpoints?, edit budget: Budget) {
  if edit kept is some(layers) {
    layers.with_room(edit budget, (_, edit left) => left.spend_each(count, bytes))
  } else {
    budget.spend_each(count, bytes)
  }
}

fn smallest_first(searches: [Search]) -> List<Size> {
  links = searches.map(searched => searched.diagram.bands.sum(band => band.link_count()))
  var order: List<Size> = List.filled_by(searches.size, at => at)
  order.sort_by_int(at => links[at])
  order
}

// Frees the searches' memory, and returns how many bytes the suggestions still take.
fn Draw.keep_only_suggestions(edit self) -> Int {
  var bytes = 0
  for edit source in @diagrams { bytes += source.keep_only_trails() }
  bytes + @picks.sum(pick => suggestion_bytes + choices_bytes * @diagrams[pick.search].bands.size)
}

// Makes one draw of two that have no loop in common. Ranks are drawn from the loops of both, but
// each only chooses a side. That side's next suggestion is as likely to be any that it has left.
fn Draw.mixed(take sides: [Draw; 2], wanted: Int, edit rng: Rng) -> Draw {
  claim if succeeds { result.total == (old sides)[0].total + (old sides)[1].total }
  claim if succeeds { result.suggestion_count() == min(wanted, result.total) }

  numbered = census.exact_total([sides[0].numbered, sides[1].numbered])
  total = sides[0].total + sides[1].total
  var diagrams = List<Diagram>(), descents = List<List<Descent>>(), picks = List<Pick>()
  var taken = [0, 0], moved_to = Map<(Int, Size), Size>()
  for rank in distinct_ranks(min(wanted, Int(total)), Int(total), edit rng) {
    at = Int(rank >= Int(sides[0].total))
    edit side = sides[at]
    pick = side.picks[taken[at]]
    taken[at] += 1

    place = moved_to.get_or_insert((at, pick.search), diagrams.size)
    if place == diagrams.size {
      diagrams.push(replace(edit side.diagrams[pick.search], Diagram { bands: [] }))
      descents.push([])
    }

    picks.push(Pick { search: place, descent: descents[place].size })
    descents[place].push(replace(edit side.descents[pick.search][pick.descent], Descent(0, 0)))
  }

  Draw { total, numbered, diagrams, descents, picks }
}

// How many loops to find beyond those that are missing, since another batch can take as long as a
// count. It's twice as many as are likely to be logged, and more after bad luck.
fn spares_for(missing: Int, passed_over: Int, logged: Int, fresh: Count) -> Int {
  passed_over + (missing.mul_div(2 * logged, Int(fresh), :ceiling) else panic("missing <= fresh"))
}

// Finishes the descents of some consecutive picks. If any layers were kept, they're for the largest
// search, which goes first.
fn finish(
  batch: [Pick],
  searches: [Search],
  edit descents: [List<Descent>],
  take kept: Checkpoints?,
  by_size: [Size],
  edit budget: Budget,
) {
  var spans = List.filled(searches.size, histogram.no_length)
  for pick in batch {
    spans[pick.search] = spans[pick.search].joined(Window { low: pick.descent, high: pick.descent })
  }

  for at in reverse by_size {
    span = spans[at]
    if span.is_empty() {
      if kept.take() is some(unused) { unused.free(edit budget) }
      continue
    }

    (source, max_familiar) = (searches[at].diagram, searches[at].max_familiar)
    layers = kept.take() else Checkpoints(source, edit budget)
    edit own = descents[at][span.low..=span.high]
    descent.finish(source, edit own, layers, max_familiar, edit budget)
  }
}

pub fn Draw.suggestion_count(self) -> Size { @picks.size }

pub fn Draw.suggestion(self, request: Request, at: Size) -> Walk {
  claim request.lengths.low <= result.length <= request.lengths.high
  claim every walked in request.log.walks { not are_same_trails(walked, result.trails) }
  claim request.familiar_length(result.trails) <= request.max_familiar
  claim result.junctions.first() == result.junctions.last()
  claim request.network.car_parks.is_empty() or request.network.car_parks.has(result.junctions[0])

  pick = @picks[at]
  trails = @descents[pick.search][pick.descent].trails(@diagrams[pick.search])
  Walk.along(request, trails)
}

// Returns the start of a Fisher-Yates shuffle of 0..total. Only the items that moved are stored.
fn distinct_ranks(size: Int, total: Int, edit rng: Rng) -> List<Int> {
  require 0 <= size <= total
  claim result.size == size and every rank in result { 0 <= rank < total }
  claim every later in 0..size, earlier in 0..later { result[earlier] != result[later] }

  var ranks = List<Int>(), moved = Map<Int, Int>()
  for at in 0..size {
    invariant every left in at..total { 0 <= rank_at(moved, left) < total }
    invariant every left in at..total, done in 0..at { rank_at(moved, left) != ranks[done] }
    invariant every a in at..total, b in at..total {
      a == b or rank_at(moved, a) != rank_at(moved, b)
    }

    other = at + rng.below(total - at)
    ranks.push(rank_at(moved, other))
    moved[other] = rank_at(moved, at)
  }

  ranks
}

fn rank_at(moved: Map<Int, Int>, position: Int) -> Int { moved.get(position) else position }
