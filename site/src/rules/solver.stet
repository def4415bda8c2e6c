// Finds a shortest way to the hill road, by trying every move from every position, nearest first.
// The search goes a step at a time, so that a page can keep drawing while it runs.
import ./grid { Axis, Heading }
import ./maps { Position, Puzzle }
import ./moves
import ./props { Prop }
import ./rig { Carrier, End }
import ./steering { Move }
import ./village { Village }

// A search gives up once it has looked at this many positions.
pub const most_positions = 50_000

pub type Verdict = route(List<Move>) | no_way | gave_up

// Where a route leads, unless one of its moves is refused.
spec fn end_of(puzzle: Puzzle, route: [Move]) -> Position? {
  move = route.last() else return puzzle.start
  after_move(puzzle.village, try end_of(puzzle, route[..route.size - 1]), move)
}

fn after_move(village: Village, before: Position, move: Move) -> Position? {
  swing = moves.attempt(village, before, move)
  if swing.refusal is none { swing.last() } else { none }
}

pub spec fn delivers(puzzle: Puzzle, route: [Move]) -> Bool {
  end_of(puzzle, route) is some(end) and moves.has_arrived(puzzle.village, end)
}

// Some route of this many moves reaches the hill road, and no shorter one does.
pub spec fn is_par(puzzle: Puzzle, count: Int) -> Bool {
  (any route: List<Move> { route.size == count and delivers(puzzle, route) })
    and every route: List<Move> { route.size >= count or not delivers(puzzle, route) }
}

spec fn is_true_of(puzzle: Puzzle, verdict: Verdict) -> Bool {
  match verdict {
    :route(route) => delivers(puzzle, route) and is_par(puzzle, route.size)
    :no_way => every route: List<Move> { not delivers(puzzle, route) }
    :gave_up => true
  }
}

// Floats can't be keys, so a carrier's place is kept as its bits.
data CarrierKey { x: u64, y: u64, axis: Axis }
data Key { front: CarrierKey, rear: CarrierKey, props: List<Prop> }

fn key_of(position: Position) -> Key {
  rig = position.rig
  Key { front: key_of_carrier(rig.front), rear: key_of_carrier(rig.rear), props: position.props }
}

fn key_of_carrier(carrier: Carrier) -> CarrierKey {
  CarrierKey { x: carrier.at.x.bits(), y: carrier.at.y.bits(), axis: carrier.axis }
}

proof fn keys_are_exact(first: Position, second: Position) {
  require key_of(first) == key_of(second)
  claim identical(first, second)
}

data Lead { position: Position, route: List<Move> }

// The positions that have been found, in that order, and where each is in the list.
type Found { leads: List<Lead>, places: Map<Key, Int> }
  claim every key, place in @places {
    0 <= place < @leads.size and key_of(@leads[place].position) == key
  }

spec fn Found.has_within(self, position: Position, count: Int) -> Bool {
  any lead in @leads {
    identical(lead.position, position) and lead.route.size <= count
  }
}

fn Found.add(edit self, take lead: Lead) {
  claim identical(@leads, old @leads + [old lead])
    or (identical(@leads, old @leads)
      and any known in @leads { identical(known.position, old lead.position) })

  key = key_of(lead.position)
  if @places.get(key) is some(place) {
    proof keys_are_exact(@leads[place].position, lead.position)
    return
  }

  @places[key] = @leads.size
  @leads.push(lead)
}

// The first `looked_at` leads have had every move tried from them.
pub type Search { puzzle: Puzzle, found: Found, looked_at: Int, limit: Int }
  claim 0 <= @looked_at <= @found.leads.size
  claim is_sound(@puzzle, @found, @looked_at)

spec fn is_sound(puzzle: Puzzle, found: Found, looked_at: Int) -> Bool {
  leads = found.leads
  found.has_within(puzzle.start, 0)
    and (every lead in leads {
      end_of(puzzle, lead.route) is some(end) and identical(end, lead.position)
    })
    and (every later in 0..leads.size {
      every earlier in 0..later { leads[earlier].route.size <= leads[later].route.size }
    })
    and (looked_at >= leads.size
      or every lead in leads { lead.route.size <= leads[looked_at].route.size + 1 })
    and every index in 0..looked_at {
      not moves.has_arrived(puzzle.village, leads[index].position)
        and every move: Move { is_followed(puzzle.village, found, leads[index], move) }
    }
}

spec fn is_followed(village: Village, found: Found, lead: Lead, move: Move) -> Bool {
  if after_move(village, lead.position, move) is some(next) {
    found.has_within(next, lead.route.size + 1)
  }
}

// A route that's no longer than any lead that's waiting ends somewhere that's been found.
proof fn near_routes_are_found(puzzle: Puzzle, found: Found, looked_at: Int, route: [Move]) {
  require 0 <= looked_at <= found.leads.size and is_sound(puzzle, found, looked_at)
  require looked_at == found.leads.size or route.size <= found.leads[looked_at].route.size
  claim if end_of(puzzle, route) is some(end) { found.has_within(end, route.size) }

  if route.size > 0 {
    near_routes_are_found(puzzle, found, looked_at, route[..route.size - 1])
  }
}

proof fn near_routes_fall_short(puzzle: Puzzle, found: Found, looked_at: Int) {
  require 0 <= looked_at <= found.leads.size and is_sound(puzzle, found, looked_at)
  claim every route: List<Move> {
    if looked_at == found.leads.size or route.size < found.leads[looked_at].route.size {
      not delivers(puzzle, route)
    }
  } by {
    near_routes_are_found(puzzle, found, looked_at, route)
  }
}

pub fn Search.new(puzzle: Puzzle, limit: Int = most_positions) -> Search {
  claim identical(result.puzzle, puzzle)

  var found = Found { leads: [], places: Map() }
  found.add(Lead { position: puzzle.start, route: [] })
  Search { puzzle, found, looked_at: 0, limit }
}

const all_moves = End.all.flat_map(end => Heading.all.map(heading => Move { end, heading }))

// Looks at one more position. It returns none until the search is over.
pub fn Search.step(edit self) -> Verdict? {
  claim identical(@puzzle, old @puzzle)
  claim if result is some(verdict) { is_true_of(@puzzle, verdict) }

  proof near_routes_fall_short(@puzzle, @found, @looked_at)
  if @looked_at == @found.leads.size { return :no_way }
  if @looked_at >= @limit { return :gave_up }
  lead = @found.leads[@looked_at]
  if moves.has_arrived(@puzzle.village, lead.position) { return :route(lead.route) }

  for index, move in all_moves {
    invariant @looked_at < @found.leads.size and identical(@found.leads[@looked_at], lead)
    invariant is_sound(@puzzle, @found, @looked_at)
    invariant every tried in all_moves[..index] {
      is_followed(@puzzle.village, @found, lead, tried)
    }

    position = after_move(@puzzle.village, lead.position, move) else continue
    @found.add(Lead { position, route: lead.route + [move] })
  }

  @looked_at += 1
  none
}

pub fn solve(puzzle: Puzzle, limit: Int = most_positions) -> Verdict {
  claim is_true_of(puzzle, result)

  var search = Search(puzzle, limit: limit)
  loop {
    if search.step() is some(verdict) { return verdict }
  }
}
