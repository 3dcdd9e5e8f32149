// Counts one series of shuffles against many scores, and rules on each as soon as it's decided.
//
// The scores are the rungs of a ladder, numbered from the weakest. A shuffle that reaches a rung
// reaches all those below it, so rungs become hopeless from the bottom up, and linked from the top
// down. Only the two ends of the open stretch need watching, however many rungs there are.
import ./verdict { Count, Rule, Tally, Verdict }

// Where a shuffle's highest score lands. Place 0 is under the first rung, 1 is on it, 2 is between
// it and the next, and so on.
pub type Place = Size

pub fn place_on(rung: Size) -> Place { 2 * rung + 1 }

pub data Ruling { verdict: Verdict, tally: Tally }

pub type Panel {
  rule: Rule,
  pub readonly shuffles: Count = 0,
  pub readonly rulings: List<Ruling?>,  // for each rung
  pub readonly low: Size = 0,           // The rungs in `low..high` are open.
  pub readonly high: Size,
  landed: List<Count>,  // how many shuffles landed in each place
  under: Count = 0,     // how many landed under the lowest open rung
  over: Count = 0,      // and how many over the highest
}

pub fn Panel.new(rungs: Size, rule: Rule) -> Panel {
  Panel {
    rule,
    rulings: List.filled(rungs, none),
    high: rungs,
    landed: List.filled(2 * rungs + 1, 0),
  }
}

pub fn Panel.is_open(self) -> Bool { @low < @high }

// Counts the next shuffle, unless every rung already has its ruling.
pub fn Panel.count(edit self, place: Place) {
  if not @is_open() { return }

  @shuffles += 1
  @landed[place] += 1
  @under += Int(place < place_on(@low))
  @over += Int(place > place_on(@high - 1))

  while @is_open() and @rule.verdict(@lowest_tally()) is some(:hopeless) {
    @close_lowest(:hopeless)
  }

  while @is_open() and @rule.verdict(@highest_tally()) is some(:linked) { @close_highest(:linked) }
  while @is_open() and @shuffles >= @rule.budget { @close_lowest(:undecided) }
}

fn Panel.lowest_tally(self) -> Tally {
  tied = @landed[place_on(@low)]
  Tally { shuffles: @shuffles, beat: @shuffles - @under - tied, tied }
}

fn Panel.highest_tally(self) -> Tally {
  Tally { shuffles: @shuffles, beat: @over, tied: @landed[place_on(@high - 1)] }
}

fn Panel.close_lowest(edit self, verdict: Verdict) {
  @rulings[@low] = Ruling { verdict, tally: @lowest_tally() }
  @under += @landed[place_on(@low)] + @landed[place_on(@low) + 1]
  @low += 1
}

fn Panel.close_highest(edit self, verdict: Verdict) {
  @rulings[@high - 1] = Ruling { verdict, tally: @highest_tally() }
  @high -= 1
  @over += @landed[place_on(@high)] + @landed[place_on(@high) - 1]
}
