import ./sittings { down, sample, sit, up }

// The name of the signal in the banner.
fn selected_after(keys: Str) -> Text {
  screen = sit(sample, keys).screen
  banner = screen.lines().first_where(line => line.contains(" km: ")) else panic("{screen}")
  banner.trim().cut(' ').0
}

test "it opens on the smallest margin, with the train that needs the most room first" {
  lines = sit(sample).screen.lines().map(line => line.words().list().join(" "))
  expect lines[0] == "Aldermoor to Kestrel Bay 2 too late 2 unknown 12 clear"
  expect lines.has("A15 at 14.000 km: TOO LATE by 509 m for Stone train")
  expect lines.has("1 A15 -509 m┃ ▸ Stone train 80 2,109 m -509 m")
  expect lines.has("2 K27 -77 m Intermodal 100 1,772 m -172 m")
}

test "n visits every signal in order of margin, and then starts again" {
  visited = List.filled_by(17, presses => selected_after("n".repeat(presses)))
  expect visited.join(" ") == "A15 K27 K25 K23 A7 A1 K31 A5 A9 A13 A3 A17 A11 K21 K19 K29 A15"
}

test "the sample's margins count the speed that's gained on its falls" {
  (jumps, verdict) = each(
    (1, "K27 at 26.350 km: TOO LATE by 77 m for Express"),
    (9, "A13 at 12.400 km: clear by 607 m"),
    (10, "A3 at 3.100 km: clear by 630 m"),
    (11, "A17 at 16.100 km: clear by 650 m"),
  )
  expect sit(sample, "n".repeat(jumps)).screen.contains(verdict)
}

test selected_after {
  "nnp"    => "K27"
  "p"      => "K29"
  "nnnw"   => "A15"
  down     => "K27"
  "]"      => "A17"
  "[["     => "A11"
  "n]]]]]" => "K31"
  "[[[n"   => "A13"
}

test "the arrows jump as n and p do, and go round at either end too" {
  (arrows, letters) = each((up, "p"), ("p{down}", "pn"), ("\r{up}{up}", "\rpp"), ("n{up}", "np"))
  expect sit(sample, arrows).screen == sit(sample, letters).screen
}

test "the arrows don't move the selection behind the help" {
  expect sit(sample, "?{each(up, down)}?").screen == sit(sample).screen
}

// The labels on the row with this caption.
fn lane(screen: Str, caption: Str) -> Text {
  row = screen.lines().first_where(line => line.words().first() == caption) else panic("{screen}")
  row.words().list()[1..].join(" ")
}

fn axis_after(keys: Str) -> Text { lane(sit(sample, keys).screen, "km").replace("╵", "") }

test axis_after {
  ""               => "0 5 10 15 20 25"
  "n"              => "0 5 10 15 20 25"
  "\r"             => "11.5 12 12.5 13 13.5 14"
  "\rr"            => "0 5 10 15 20 25"
  "\rn"            => "24 24.5 25 25.5 26"
  "\rll"           => "12 12.5 13 13.5 14 14.5"
  "\rlh"           => "11.5 12 12.5 13 13.5 14"
  "\r\x1b[C\x1b[C" => "12 12.5 13 13.5 14 14.5"
  "++"             => "8 10 12 14 16 18 20"
  "++---"          => "0 5 10 15 20 25"
}

test "an approach shows its warning, and how much of the braking comes before that" {
  screen = sit(sample, "\r").screen
  expect lane(screen, "Signal") == "A13 A15" and lane(screen, "Margin") == "warning -509 m"
  expect screen.contains("─{"█".repeat(13)}●{"━".repeat(38)}●─")
  expect not sit(sample, "p\r").screen.contains("█")
}

test "where labels would collide, the worst signals keep theirs" {
  names = lane(sit(sample, "p", size: (50, 24)).screen, "Signal")
  expect names.contains("A15") and not names.contains("A13")
}

test "limits and slopes are stacked under the signals" {
  screen = sit(sample, "nnn\r").screen
  expect lane(screen, "Limit").replace("─", "") == "├160"

  // The end of +7.5 has no room.
  expect lane(screen, "‰").replace("─", "").replace("?", "") == "├├-3├+5"
  expect lane(screen, "‰").contains("???")
}

test "the graph says whose permitted speed it shows, and marks the warning" {
  screen = sit(sample, "\r").screen
  expect lane(screen, "km/h").contains("permitted for Stone train")
  expect lane(screen, "160") == "┊"
}

test "t goes through the trains and back, and never changes a verdict" {
  screen = sit(sample, "\rtt").screen
  expect lane(screen, "km/h").contains("permitted for Local") and screen.contains("▸ Local")
  expect screen.contains("TOO LATE by 509 m for Stone train")
  expect lane(screen, "Margin") == "warning -509 m"

  // The local train is warned in time, so nothing is filled in at the foot of the graph.
  expect not lane(screen, "0").contains("⣿") and lane(sit(sample, "\r").screen, "0").contains("⣿")
  expect sit(sample, "\rttttt").screen == sit(sample, "\r").screen
}

test "the table scrolls to the chosen train when they don't all fit" {
  layout = "{sample}train, Tram, 30, 50, 1.2, 1\n"
  expect sit(layout).screen.contains("4 of 5 trains")
  expect not sit(layout).screen.contains("Tram")
  expect sit(layout, "ttttt").screen.contains("▸ Tram")
}

test "a need that ends where the tail clears a limit shows the speeds on both sides" {
  layout =
    "train,Local,60,72,0.5,3\ngradient,0,5000,0\nlimit,0,4715,20\nsignal,A,5000\ndistant,R,4000"
  expect sit(layout).screen.contains("20→72     226 m      +774 m")
}

test "? opens the help, and closes it again" {
  expect sit(sample).screen.contains("? help  q quit")
  expect sit(sample, "?").screen.contains("the worst signal")
  expect sit(sample, each("??", "?\x1b")).screen == sit(sample).screen
}

type Oddity = sample_line | nothing_known | steep | tiny | far_apart | crowded

table odd_layout(oddity: Oddity) -> Str {
  :sample_line   => sample
  :nothing_known => "train,T,10000,1000,0.01,600\nsignal,A,-10000000"
  :steep         => "train,T,100,90,0.3,5\ngradient,0,900,0\ngradient,900,2000,-1000\nsignal,A,400\nsignal,B,1300"
  :tiny          => "train,T,1,1,10,0\ngradient,-5,5,1000\nsignal,A,0\nsignal,B,1"
  :far_apart     => "train,T,9,50,1,1\ngradient,0,99,0\nsignal,A,-10000000\nsignal,B,10000000"
  :crowded       => "train,貨物列車,9,50,1,1\ngradient,0,999,0\nsignal,第一閉塞信号機,500\nsignal,B,500\nsignal,C,501"
}

test "any keys can be pressed, on a screen of any size" (
  oddity: Oddity,
  columns: u8,
  rows: u8,
  choices: List<u8>,
) {
  keys = "npw[]\rr+++++--hlt?mmMM<>,.fu"
  typed = choices.map(choice => "{Char(keys[choice % keys.size])}").join("")
  expect sit(odd_layout(oddity), typed, (Int(columns), Int(rows) / 4)).screen.lines().size
    <= rows / 4
}

test "every odd layout can be zoomed all the way in and out, with its verdict in sight" {
  layout = odd_layout(each(Oddity.all))
  keys = each("", "\r", "\rn", "+".repeat(40), "+".repeat(40) + "-".repeat(40))
  expect sit(layout, keys).screen.contains(" km: ")
}

test "a narrow screen keeps the graph and the signals' names" {
  screen = sit(sample, size: (50, 17)).screen
  expect screen.contains("1 A15") and screen.contains("km/h ") and not screen.contains("Needs")
}

test "on a long route, only the curves that need a look are drawn" {
  var layout = "train,Local,60,72,0.5,3\ngradient,0,300000,0\ndistant,R,500\ndistant,Near,99900"
  for number in 1..300 { layout.add("\nsignal,S{number},{number * 1000}") }
  expect lane(sit(layout).screen, "0").char_count() == 1
}

test "the tables widen their columns for the longest distances" {
  train = "train,T,1,1000,0.01,0\nsignal,A,20000\ndistant,R,19000\n"
  expect sit("{train}gradient,0,20000,0").screen.count(" ? ≤-19,000 m") == 3
}

const long_named = "Class 66 + 20 JNA stone wagons (loaded)"

fn sample_with_long_names() -> Text {
  sample.replace("Stone train", long_named).replace("A1", "Aldermoor Junction Down A1")
}

test "long names don't push the verdict, its train or its distance off the screen" {
  user = sit(sample_with_long_names())
  expect user.shows("TOO LATE by 509 m for {long_named}")
  expect user.shows("{long_named} needs the most room, 2,109 m.")

  steep = sample_with_long_names().replace("14900, -18", "14900, -35")
  expect sit(steep).shows("{long_named} CAN'T STOP")
}

test "a long name doesn't hide that the curves are only one train's" {
  expect sit(sample_with_long_names(), "tttt").screen.contains("this train only")
}

test "the narrowest table still says how many trains there are" {
  expect sit(sample, size: (70, 20)).screen.contains("3 of 4")
}
