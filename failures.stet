// The ways in which a relation can refuse a call.

import ./message { Message }

// Messages whose stamps can't all be right if the limits hold.
pub data Contradiction { messages: List<Message> }

// Two limits on the same clocks have no speed in common.
pub data DisjointLimits {}

// A call named one clock twice, or one that the relation isn't about.
pub type WrongClock = repeated(Text) | unrelated(Text)

// Why a reading can't be converted.
pub type NoRange = unbounded | overflow

pub Contradiction is Shown {
  fn text(self) -> Text {
    listed = @messages.map(message => "{message}").join(", ")
    "these messages contradict the drift limit: {listed}"
  }
}

pub DisjointLimits is Shown {
  fn text(self) -> Text { "the two drift limits have no speed in common" }
}

pub WrongClock is Shown {
  fn text(self) -> Text {
    match self {
      :repeated(name) => "expected two different clocks, but both are {name}"
      :unrelated(name) => "the relation isn't about the clock {name}"
    }
  }
}

pub NoRange is Shown {
  fn text(self) -> Text {
    match self {
      :unbounded => "the range is unbounded until a message has gone each way"
      :overflow => "the range doesn't fit in 64 bits"
    }
  }
}
