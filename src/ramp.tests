test "empty, full and each quarter between have their own color" {
  expect cells([0, 5000, 10_000, 15_000, 20_000], 20_000).map(color => color.css())
    == ["#2e0a30", "#b81e3c", "#ee7624", "#eec04a", "#a4e6c4"]
}

test "a color depends on the share of the capacity, and not on the neighbors" {
  expect cells([0, 30, 100], 100)[1] == cells([6000], 20_000)[0]
}

fn lightness(color: Color) -> Int {
  2126 * Int(color.red) + 7152 * Int(color.green) + 722 * Int(color.blue)
}

test "a fuller reserve is lighter" {
  step = each(0..20)
  expect lightness(color_at(F64(step) / 20.0)) < lightness(color_at(F64(step + 1) / 20.0))
}

test "every balance has a color" (balance: Joules, capacity: Capacity) {
  expect cells([min(balance, capacity)], capacity).size == 1
}
