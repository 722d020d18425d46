// Whole numbers as the command line has them: in digits, with only commas between, as in 0,2,0.

pub data NumberList { items: List<u32> }

pub NumberList is Shown {
  fn text(self) -> Text { @items.map(number => "{number}").join(",") }
}

pub NumberList is FromText {
  misfit = "must be whole numbers up to 4294967295, with only commas between"

  fn read(text: Str) -> NumberList? {
    var items = List<u32>()
    for digits in text.split(',') { items.push(try u32.of(try digits.to_u64())) }
    NumberList { items }
  }
}
