fn counts_in(window: Window) -> List<Int> {
  var rng = random.new(1), counts = List<Int>()
  for _ in 0..1000 {
    counts.push((scatter(window, edit rng) else panic("it fits")).count())
  }

  counts.sorted()
}

test "a usual window gets 20 to 150 dots, with half of its clouds under 55" {
  counts = counts_in(Window { columns: 80, rows: 24 })
  expect counts[0] == 20 and 145 <= counts[999] <= 150 and 50 <= counts[500] <= 60
}

test "the smallest window gets 20 to 50 dots" {
  counts = counts_in(Window { columns: 30, rows: 10 })
  expect counts[0] == 20 and counts[999] == 50
}

test "any window gets a cloud unless it's too small" (columns: u16, rows: u16, seed: Int) {
  var rng = random.new(seed)
  match scatter(Window { columns, rows }, edit rng) {
    some(made) => expect columns >= 30 and rows >= 10 and 20 <= made.count() <= 150
    none => expect columns < 30 or rows < 10
  }
}
