// Counts where shuffles land on a ladder of scores, whose rungs are numbered from the weakest.
import ./verdict { Count, Tally }

// Where a shuffle's highest score lands. Place 0 is under the first rung, 1 is on it, 2 is between
// it and the next, and so on.
pub type Place = Size

pub fn place_on(rung: Size) -> Place { 2 * rung + 1 }

// Returns the rung that this place is on, or else the one that it's just under.
pub fn rung_at_or_above(place: Place) -> Size {
  claim place == 2 * result + 1 or place == 2 * result

  place / 2
}

// It has the tallies of the lowest and the highest open rung at hand.
pub type Landings {
  pub readonly shuffles: Count = 0,
  pub readonly low: Size = 0,  // The rungs in `low..high` are open.
  pub readonly high: Size,
  landed: List<Count>,  // how many shuffles landed in each place
  under: Count = 0,  // how many landed under the lowest open rung
  over: Count = 0,  // and how many over the highest
  pub readonly places: ProofOnly<List<Place>> = proof_only([]),  // each shuffle's, in order
}
  claim @low <= @high and 2 * @high < @landed.size and @places.size == @shuffles
  claim every at, count in @landed { count == @places.count(place => place == at) }
  claim @under == @places.count(place => place < 2 * @low + 1)
  claim @over == @places.count(place => place > 2 * @high - 1)

pub fn Landings.new(rungs: Size) -> Landings {
  claim result.low == 0 and result.high == rungs and result.shuffles == 0

  Landings { high: rungs, landed: List.filled(2 * rungs + 1, 0) }
}

pub fn Landings.is_open(self) -> Bool { @low < @high }

pub fn Landings.add(edit self, place: Place) {
  proved require @is_open()
  claim @places == old @places + [place] and @low == old @low and @high == old @high

  @shuffles += 1
  @landed[place] += 1
  @under += Int(place < place_on(@low))
  @over += Int(place > place_on(@high - 1))
  @places = proof_only(@places + [place])
}

pub fn Landings.lowest(self) -> Tally {
  proved require @is_open()
  claim result.shuffles == @shuffles and is_tally_of(result, @low, @places)

  tied = @landed[place_on(@low)]
  Tally { shuffles: @shuffles, beat: @shuffles - @under - tied, tied }
}

pub fn Landings.highest(self) -> Tally {
  proved require @is_open()
  claim result.shuffles == @shuffles and is_tally_of(result, @high - 1, @places)

  Tally { shuffles: @shuffles, beat: @over, tied: @landed[place_on(@high - 1)] }
}

pub fn Landings.close_lowest(edit self) {
  proved require @is_open()
  claim @places == old @places and @low == old @low + 1 and @high == old @high

  @under += @landed[place_on(@low)] + @landed[place_on(@low) + 1]
  @low += 1
}

pub fn Landings.close_highest(edit self) {
  proved require @is_open()
  claim @places == old @places and @low == old @low and @high == old @high - 1

  @high -= 1
  @over += @landed[place_on(@high)] + @landed[place_on(@high) - 1]
}

// The tally counts each of the first shuffles once against this rung, and nothing else.
pub spec fn is_tally_of(tally: Tally, rung: Int, places: [Place]) -> Bool {
  tally.shuffles <= places.size
    and tally.beat == places[..tally.shuffles].count(place => place > 2 * rung + 1)
    and tally.tied == places[..tally.shuffles].count(place => place == 2 * rung + 1)
}

pub proof fn reached_less(places: [Place], weak: Int, strong: Int) {
  require weak <= strong
  claim places.count(place => place > 2 * strong + 1)
      + places.count(place => place == 2 * strong + 1)
    <= places.count(place => place > 2 * weak + 1) + places.count(place => place == 2 * weak + 1)
}
