// The time that a player takes the words to mean.
fn time_promised(words: [Str]) -> Duration {
  var total = 0s
  for part in words.chunks(2) {
    count = part[0].to_int() else panic("'{part[0]}' isn't a number")
    expect count > 0 and part[1].ends_with("s") == (count > 1)
    total += match part[1].trim_suffix("s") {
      "minute" => 1m * count
      "second" => 1s * count
      else => panic("'{part[1]}' isn't a unit")
    }
  }

  total
}

type Minutes = Int where 0 <= it <= 1_000_000
type Milliseconds = Int where 1 <= it <= 60_000

test "any time left is rounded up to the second, and no further" (
  minutes: Minutes,
  rest: Milliseconds,
) {
  left = 1m * minutes + 1ms * rest
  told = time_left(left)
  shown = told.trim_prefix("The market closes within ").trim_suffix(".")
  promised = time_promised(shown.words().list())
  expect left <= promised < left + 1s
  expect shown.contains("minutes") == (promised >= 2m)
}
