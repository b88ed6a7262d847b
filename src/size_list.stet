// The value of --squares: one size or several, with commas between them.
import ./maker { SquareCount }

pub data SizeList { sizes: List<SquareCount> }

pub SizeList is Shown {
  fn text(self) -> Text { @sizes.map(size => "{size}").join(",") }
}

pub SizeList is FromText {
  misfit = "takes even numbers, at least 8, with commas between them and no spaces"

  fn read(text: Str) -> SizeList? {
    var sizes = List<SquareCount>()
    for part in text.split(',') { sizes.push(try SquareCount.of(try part.to_int())) }
    SizeList { sizes }
  }
}
