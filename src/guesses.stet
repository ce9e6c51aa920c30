// The members' guesses. Only this module can look inside one.
import bytes { Bytes }
import time { Date }
import ./contest { Engine }
import ./snow { Depth }

// A seal has to cross the port between a connection and the state machine.
sealed Hidden from host to Engine

pub data Estimate { depth: Depth, date: Date }

// An estimate is sealed as soon as it's parsed, so the code that carries it can't print it.
pub type Guess { hidden: Hidden<Estimate> }

// A guess is saved as its estimate. Careful: that unseals it, so only the state machine should
// call this or encode a guess.
pub Guess is StandIn {
  fn stand_in(self) -> Estimate { @open() }
  fn from_stand_in(take estimate: Estimate) -> Guess? { Guess.new(estimate) }
}

pub fn Guess.new(estimate: Estimate) -> Guess { Guess { hidden: Hidden(estimate) } }

fn Guess.open(self) -> Estimate { reveal @hidden }

// Submissions are numbered from 1, in the order that they arrive.
data Entry { guess: Guess, submission: Int }

pub type Guesses { by_name: Map<Text, Entry> = Map(), submissions: Int = 0 }
  claim every _, entry in @by_name { entry.submission <= @submissions }

pub Guesses is Bytes

pub fn Guesses.new() -> Guesses { Guesses {} }

// A changed guess goes to the back of the line for ties. Sending the same one again doesn't, since
// a member who got no reply has to be able to retry.
pub fn Guesses.submit(edit self, name: Str, guess: Guess) {
  claim @held_by(name) == guess.open()
  claim every other: Text {
    other == name or identical(@by_name.get(other), (old @by_name).get(other))
  }

  claim if (old self).held_by(name) == guess.open() {
    identical(self, old self)
  } else {
    every _, earlier in old @by_name { earlier.submission < @by_name[name].submission }
  }

  if @held_by(name) == guess.open() { return }
  @submissions += 1
  @by_name[name] = Entry { guess, submission: @submissions }
}

// Careful: this unseals the guess, so `name` has to be the member who will be sent it.
pub fn Guesses.held_by(self, name: Str) -> Estimate? { (try @by_name.get(name)).guess.open() }
