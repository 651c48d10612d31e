import ./layout_file

// What's said about a signal at 5 km, for a train that needs 460 m on the level.
fn said(rows: Str) -> Text {
  reviewed = Review.new(layout_file.parse("train,Local,60,72,0.5,3\nsignal,A,5000\n" + rows))
  "{headline(reviewed, 0).trim_prefix("A at 5.000 km: ")}. {explanation(reviewed, 0)}"
}

test "a known margin names the train and gives both distances" {
  expect said("gradient,0,5000,0\ndistant,R,3000")
    == "clear by 1,540 m for Local. R warns 2,000 m before it. Local needs the most room, 460 m."
  expect said("gradient,0,5000,0\ndistant,R,4541")
    == "TOO LATE by 1 m for Local. R warns 459 m before it. Local needs the most room, 460 m."
}

test "an unknown margin says where the gradient is missing" {
  expect said("gradient,0,4100,0\ngradient,4200,5000,0\ndistant,R,4001")
    == "margin unknown. R warns 999 m before it. No gradient from 4.100 km to 4.200 km."
  expect said("gradient,4700,5000,0\ndistant,R,4900")
    == "TOO LATE by 141 m or more for Local. R warns 100 m before it. No gradient before 4.700 km."
}

test "a gap is reported even if it's only under a train that isn't the one named" {
  expect said("train,Long,900,30,0.5,3\ngradient,3500,5000,0\ndistant,R,4000")
    == "margin unknown. R warns 1,000 m before it. No gradient before 3.500 km."
}

test "a runaway and a signal with no warning are explained" {
  expect said("gradient,0,5000,-60").starts_with("Local CAN'T STOP. The line falls too steeply")
  expect said("gradient,0,5000,0")
    == "no warning, so no margin. Nothing warns of it. Local needs the most room, 460 m."
}

test margin {
  :meters(1200)  => "+1,200 m"
  :meters(0)     => "0 m"
  :meters(-1)    => "-1 m"
  :unknown(0)    => "unknown"
  :unknown(-141) => "? ≤-141 m"
}

test kilometers {
  12_340 => "12.340 km"
  -50    => "-0.050 km"
}
