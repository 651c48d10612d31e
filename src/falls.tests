// Whole layouts in which a train is warned on a fall, or near one.
import ./layout_file
import ./review { Review }
import ./wording

// The verdict on a signal that's warned at 0 m, and what each train needs.
fn judged(rows: Str, signal: Int = 1500) -> Text {
  file = "train, Stone, 420, 80, 0.3, 10\ndistant, D, 0\nsignal, S, {signal}\n{rows}"
  reviewed = Review.new(layout_file.parse(file))
  needs = reviewed.judgments[0].needs.map(need => wording.need(need)).join(" and ")
  "{wording.headline(reviewed, 0).cut(':').1 else ""}, needs {needs}".trim()
}

test "a train gathers speed on a fall until its brakes act" {
  expect judged("gradient, -3000, 3000, -10") == "TOO LATE by 61 m for Stone, needs 1,561 m"
}

test "a rise earns nothing until the brakes act" {
  expect judged("gradient, -3000, 3000, 10") == "clear by 657 m for Stone, needs 843 m"
}

test "a fall that comes after the brakes act adds no speed" {
  expect judged("gradient, -3000, 1000, 0\ngradient, 1000, 3000, -10")
    == "clear by 359 m for Stone, needs 1,141 m"
}

test "a fall counts if the head reaches it during the delay" {
  expect judged("gradient, -3000, 200, 0\ngradient, 200, 3000, -10")
    == "clear by 82 m for Stone, needs 1,418 m"
}

test "the speed that's gained can change which train is named" {
  expect judged("gradient, -3000, 3000, -10\ntrain, Unit, 70, 120, 0.5, 2", signal: 1700)
    == "clear by 139 m for Stone, needs 1,561 m and 1,466 m"
}
