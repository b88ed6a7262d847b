// The value of --squares: one size or several, with commas between them.
//
// It's read in three stages, since std/cli takes one message from each type. The messages are the
// ones that it gives for a single number.
import ./maker { SquareCount }

// Integers of any length, as they were written.
type Numerals { parts: List<Text> }

fn is_numeral(text: Str) -> Bool {
  digits = text.strip_prefix("-") else text.trim_prefix("+")
  not digits.is_empty() and digits.bytes.all(symbol => symbol.is_digit())
}

pub Numerals is Shown {
  fn text(self) -> Text { @parts.join(",") }
}

pub Numerals is FromText {
  misfit = "has to be an integer"

  fn read(text: Str) -> Numerals? {
    parts = text.split(',').map(part => "{part}")
    if parts.all(part => is_numeral(part)) { Numerals { parts } } else { none }
  }
}

pub data Numbers { values: List<Int> }

pub Numbers is StandIn {
  As = Numerals
  rejection = "is out of range"

  fn stand_in(self) -> Numerals { Numerals { parts: @values.map(value => "{value}") } }

  fn from_stand_in(take numerals: Numerals) -> Numbers? {
    var values = List<Int>()
    for part in numerals.parts { values.push(try part.to_int()) }
    Numbers { values }
  }
}

pub type SizeList = Numbers
  where it.values.all(value => SquareCount.of(value) is not none),
    "must be an even number, at least 8"

pub fn sizes(list: SizeList) -> List<SquareCount> { list.values.map(value => SquareCount(value)) }
