// Finds a shortest way to the hill road, by trying every move from every position, nearest first.
// The search goes a step at a time, so that a page can keep drawing while it runs.
import ./grid { Axis }
import ./maps { Position }
import ./moves
import ./props { Prop }
import ./rig { Carrier }
import ./steering { Move }
import ./village { Village }

// A search gives up once it has looked at this many positions.
pub const most_positions = 50_000

pub type Verdict = route(List<Move>) | no_way | gave_up

data Lead { position: Position, route: List<Move> }

// Floats can't be keys, so a carrier's place is kept in hundredths. No two places at which it can
// rest are nearly that close.
data CarrierKey { x: Int, y: Int, axis: Axis }
data Key { front: CarrierKey, rear: CarrierKey, props: List<Prop> }

pub type Search { leads: Deque<Lead>, seen: Set<Key>, looks_left: Int }

pub fn Search.new(start: Position, limit: Int = most_positions) -> Search {
  var search = Search { leads: Deque(), seen: Set(), looks_left: limit }
  search.add(Lead { position: start, route: [] })
  search
}

// Looks at one more position. It returns none until the search is over.
pub fn Search.step(edit self, village: Village) -> Verdict? {
  lead = @leads.pop_front() else return :no_way
  if @looks_left <= 0 { return :gave_up }
  @looks_left -= 1
  if moves.has_arrived(village, lead.position) { return :route(lead.route) }
  for move in steering.moves_on_offer(village, lead.position.rig) {
    swing = moves.attempt(village, lead.position, move)
    if swing.refusal is none {
      @add(Lead { position: swing.last(), route: lead.route + [move] })
    }
  }

  none
}

fn Search.add(edit self, take lead: Lead) {
  rig = lead.position.rig
  key = Key { front: key_of(rig.front), rear: key_of(rig.rear), props: lead.position.props }
  if @seen.has(key) { return }
  @seen.add(key)
  @leads.push_back(lead)
}

fn key_of(carrier: Carrier) -> CarrierKey {
  hundredths = carrier.at * 100.0
  CarrierKey {
    x: hundredths.x.round().to_int_clamped(),
    y: hundredths.y.round().to_int_clamped(),
    axis: carrier.axis,
  }
}

pub fn solve(village: Village, start: Position, limit: Int = most_positions) -> Verdict {
  var search = Search(start, limit: limit)
  loop {
    if search.step(village) is some(verdict) { return verdict }
  }
}
