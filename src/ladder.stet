// The regions' different scores, in order, and where each shuffle's highest score lands among them.
import masks
import ./gauges { Gauges, Height, Point }
import ./landings { Place, place_on, rung_at_or_above }
import ./rows { Lanes, batch_size }
import ./survey { ScoredIndex }

pub type Ladder { gauges: Gauges, rungs: List<Height> }

// `chosen` says which of the scored markers have their real scores on the ladder.
pub fn Ladder.new(take gauges: Gauges, chosen: [ScoredIndex]) -> Ladder {
  var heights = chosen.map(at => gauges.each[at].real_height()), rungs = List<Height>()
  heights.sort_with((a, b) => gauges.compare(a, b) < 0)
  for height in heights {
    if rungs.last() is some(last) and gauges.compare(last, height) == 0 { continue }
    rungs.push(height)
  }

  Ladder { gauges, rungs }
}

pub fn Ladder.rung_count(self) -> Size { @rungs.size }

// Returns the rung of a marker that was chosen.
pub fn Ladder.rung_of(self, at: ScoredIndex) -> Size {
  claim result < @rung_count()

  place = @place(@gauges.each[at].real_height())
  rung = rung_at_or_above(place)
  if place != place_on(rung) { panic("a chosen marker is on a rung") }
  rung
}

fn Ladder.place(self, height: Height) -> Place {
  rung = @rungs.partition_point(lower => @gauges.compare(lower, height) < 0)
  is_on = rung < @rungs.size and @gauges.compare(@rungs[rung], height) == 0
  place_on(rung) - Int(not is_on)
}

// How high each shuffle of a batch has got, among the rungs that are still open. One that's under
// them all is placed just under them, and one that's over them all may be placed anywhere over.
pub type Climb {
  ladder: read Ladder,
  high: Size,
  pub readonly places: [Place; batch_size],
  bars: [F64; batch_size],           // An estimate under this can't raise the shuffle's place.
  known: Map<Point, Place> = Map(),  // A tie takes big numbers to settle, and may come up often.
}

// The rungs in `low..high` are open.
pub fn Climb.new(ladder: Ladder, low: Size, high: Size) -> Climb {
  start = place_on(low) - 1
  Climb { ladder, high, places: [start; batch_size], bars: [ladder.bar(start, high); batch_size] }
}

// Returns the estimate that a shuffle in this place needs, to have a chance of a higher one.
fn Ladder.bar(self, place: Place, high: Size) -> F64 {
  rung = rung_at_or_above(place)
  if rung < high { @rungs[rung].bar() } else { F64.infinity() }
}

// Takes in a scored marker's sum in each shuffle.
pub inline fn Climb.see(edit self, at: ScoredIndex, sums: Lanes) {
  gauge = @ladder.gauges.each[at]
  if gauge.is_repeat { return }

  var rising = u64(masks.bitmask_x16(lane => gauge.estimate(sums[lane]) >= @bars[lane]))
  while rising != 0 {
    lane = masks.first_set_bit(rising)
    @rise(lane, gauge.height(sums[lane]))
    rising = masks.clear_first_set_bit(rising)
  }
}

fn Climb.rise(edit self, lane: Size, height: Height) {
  place = @known.get_or_insert_by(height.point, () => @ladder.place(height))
  if place > @places[lane] {
    @places[lane] = place
    @bars[lane] = @ladder.bar(place, @high)
  }
}
