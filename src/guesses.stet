// The members' guesses. Only this module can look inside one.
import bytes { Bytes }
import time { Date }
import ./contest { Engine }
import ./median { is_median, median }
import ./pillow { Confirmed }
import ./snow { Depth, Millimetres, Reading }

// A seal has to cross the port between a connection and the state machine.
sealed Hidden from host to Engine

pub data Estimate { depth: Depth, date: Date }

// An estimate is sealed as soon as it's parsed, so the code that carries it can't print it.
pub type Guess { hidden: Hidden<Estimate> }

// A guess is saved as its estimate. That unseals it, so a claim in main.stet lets only the state
// machine call this or encode a guess.
pub Guess is StandIn {
  fn stand_in(self) -> Estimate { @open() }
  fn from_stand_in(take estimate: Estimate) -> Guess? { Guess.new(estimate) }
}

pub fn Guess.new(estimate: Estimate) -> Guess { Guess { hidden: Hidden(estimate) } }

fn Guess.open(self) -> Estimate { reveal @hidden }

// Submissions are numbered from 1, in the order that they arrive.
data Entry { guess: Guess, submission: Int }

pub type Guesses { by_name: Map<Text, Entry> = Map(), submissions: Int = 0 }
  claim every _, entry in @by_name { entry.submission <= @submissions }

pub Guesses is Bytes

pub fn Guesses.new() -> Guesses { Guesses {} }

// A changed guess goes to the back of the line for ties. Sending the same one again doesn't, since
// a member who got no reply has to be able to retry.
pub fn Guesses.submit(edit self, name: Str, guess: Guess) {
  claim @held_by(name) == guess.open()
  claim every other: Text {
    other == name or identical(@by_name.get(other), (old @by_name).get(other))
  }

  claim if (old self).held_by(name) == guess.open() {
    identical(self, old self)
  } else {
    every _, earlier in old @by_name { earlier.submission < @by_name[name].submission }
  }

  if @held_by(name) == guess.open() { return }
  @submissions = @submissions.checked_add(1) else out_of_numbers()
  @by_name[name] = Entry { guess, submission: @submissions }
}

// No season reaches this, so it's the one panic that the contest's rules are allowed.
fn out_of_numbers() -> never { panic("there have been 2^63 submissions") }

// Careful: this unseals the guess, so `name` has to be the member who will be sent it.
pub fn Guesses.held_by(self, name: Str) -> Estimate? { (try @by_name.get(name)).guess.open() }

pub spec fn Guesses.submission_of(self, name: Str) -> Int? { @by_name.get(name)?.submission }

// The median depth and the median date, which needn't be of the same guess.
pub data MiddleGuess { estimate: Estimate, count: Size }

// Returns none if nobody guessed. A median gives guesses away, so it needs a confirmed peak too.
pub fn Guesses.middle(self, _confirmed: Confirmed) -> MiddleGuess? {
  claim @has_middle(result)

  if @by_name.is_empty() { return none }
  tenths = median(@by_name.map((_, entry) => entry.guess.open().depth.units))
  day = median(@by_name.map((_, entry) => Int(entry.guess.open().date.day_number())))
  estimate = Estimate { depth: Millimetres.units(tenths), date: Date.from_day_number(day) }
  MiddleGuess { estimate, count: @by_name.size }
}

// There's a middle guess just if anyone guessed, and it's of every guess that's held, once each.
pub spec fn Guesses.has_middle(self, shown: MiddleGuess?) -> Bool {
  middle = shown else return @by_name.is_empty()
  guesses = @by_name.values().map(entry => entry.guess.open())
  middle.count == @by_name.size
    and is_median(guesses.map(guess => guess.depth.units), middle.estimate.depth.units)
    and is_median(
      guesses.map(guess => Int(guess.date.day_number())),
      middle.estimate.date.day_number(),
    )
}

pub data Standing {
  name: Text,
  guess: Estimate,
  submission: Int,
  depth_error: Millimetres,
  days_off: Int,
  acted_as_operator: Bool,
}

// Unseals every guess, and lists them from best to worst. A guess is marked if its owner has acted
// as operator, whatever their role is now.
pub fn Guesses.rank(self, confirmed: Confirmed, acted_as_operator: Set<Text>) -> List<Standing> {
  claim @is_ranked_by(result, confirmed.peak)
  claim every standing in result {
    standing.acted_as_operator == acted_as_operator.has(standing.name)
  }

  var standings =
    @by_name.map((name, entry) => score(name, entry, confirmed.peak, acted_as_operator))
  standings.sort_by(
    standing => (standing.depth_error.units, standing.days_off, standing.submission)
  )
  standings
}

fn score(name: Str, entry: Entry, peak: Reading, acted_as_operator: Set<Text>) -> Standing {
  guess = entry.guess.open()
  Standing {
    name,
    guess,
    submission: entry.submission,
    depth_error: (guess.depth - peak.depth).abs(),
    days_off: time.days_between(peak.date, guess.date).abs(),
    acted_as_operator: acted_as_operator.has(name),
  }
}

// Every guess is listed once, as it was submitted, with its true errors and below none that it
// beats.
pub spec fn Guesses.is_ranked_by(self, standings: [Standing], peak: Reading) -> Bool {
  standings.size == @by_name.size
    and every name, entry in @by_name {
      any standing in standings {
        standing.name == name
          and standing.guess == entry.guess.open()
          and standing.submission == entry.submission
      }
    }
    and every standing in standings { has_true_errors(standing, peak) }
    and every i in 0..standings.size {
      every j in 0..i { not beats(standings[i], standings[j]) }
    }
}

spec fn has_true_errors(standing: Standing, peak: Reading) -> Bool {
  tenths = standing.guess.depth.units - peak.depth.units
  days = standing.guess.date.day_number() - peak.date.day_number()
  standing.depth_error.units == max(tenths, -tenths) and standing.days_off == max(days, -days)
}

spec fn beats(a: Standing, b: Standing) -> Bool {
  if a.depth_error != b.depth_error { return a.depth_error < b.depth_error }
  if a.days_off != b.days_off { return a.days_off < b.days_off }
  a.submission < b.submission
}
