const freight = Train { name: "Freight", length: 600, top_speed: 100, braking: 0.3, delay: 8 }

fn speed_at(head: Int) -> Int {
  limits = [
    Limit { from: 1000, to: 1200, speed: 40 },
    Limit { from: 0, to: 3000, speed: 80 },
    Limit { from: 5000, to: 6000, speed: 160 },
  ]
  permitted_at(limits, freight, head).speed
}

test speed_at {
  -1   => 100
  0    => 80
  999  => 80
  1000 => 40
  1200 => 40
  1799 => 40
  1800 => 80
  3599 => 80
  3600 => 100
  5500 => 100
}
