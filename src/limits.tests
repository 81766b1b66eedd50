import ./gas { Composition }

// Returns the ends that a limit is read with, or none if it's refused.
fn ends(text: Str) -> (u64?, u64?)? {
  limit = try Limit.read(text)
  (limit.low?.to_u64(), limit.high?.to_u64())
}

test "an end is counted in its column's last decimal" {
  expect ends("Wobbe=50..51.41") == (50_000, 51_410)
  expect ends("HV=37.642..") == (37_642, none)
  expect ends("RD=..0.7") == (none, 7000)
  expect ends("RD=0.6090..0.609") == (6090, 6090)
  expect ends("C6+=0..007") == (0, 7)
}

test "every heading names its own column" {
  headings = "C6+ N2 CH4 CO2 C2H6 C3H8 iC4 nC4 iC5 nC5 HV RD Wobbe".words()
  expect headings.filter_map(name => Limit.read("{name}=1..")?.column) == all_columns
}

test "an end can be too large for an Int" {
  text = "HV=100000000000000000000.001..100000000000000000000.002"
  expect Limit.read(text)?.text() == text
}

test "a limit that breaks a rule is refused" {
  text = each(
    "",
    "HV",
    "HV=",
    "HV=38",
    "=1..2",
    "hv=1..2",
    "C6=1..2",
    "valve=1..2",
    "HV =1..2",
    "HV=..",
    "HV=2..1",
    "HV=1.001..1",
    "HV=100000000000000000001..100000000000000000000",
    "HV=-1..",
    "HV=+1..",
    "HV=..-0",
    "HV=1.-5..",
    "HV=1e1..",
    "HV=1_0..",
    "HV= 1..",
    "HV=1,5..",
    "HV=37.6420..",
    "RD=..0.60900",
    "CO2=..20000.0",
    "HV=1...2",
    "HV=1..2..3",
    "HV=..2.",
    "HV=.5..",
    "HV=1.2.3..",
    "HV=1..2=3",
  )
  expect Limit.read(text) is none
}

test "any limit reads back from its text" (column: TableColumn, low: u32, width: u32) {
  (least, most) = (Nat.from_u64(low), Nat.from_u64(u64(low) + width))
  for limit in [
    Limit { column, low: least, high: most },
    Limit { column, low: least, high: none },
    Limit { column, low: none, high: most },
  ] {
    expect Limit.read(limit.text()) == limit
  }
}

// Its HV is 39.257, its RD is 0.6090 and its Wobbe is 50.306. The exact RD is under 0.6090.
const pipeline = Composition.of([699, 15_001, 919_989, 8002, 40_006, 11_000, 2000, 2200, 601, 502])

fn judge(texts: Str) -> Text {
  limits = texts.words().map(text => Limit.read(text) else panic("that's a limit"))
  find_breaches(Figures.of(pipeline), limits)
    .map(breach => "{breach.column.heading()} {breach.side.name}")
    .join(", ")
}

test judge {
  ""                        => ""
  "HV=39.257..39.257 RD=0.609..0.609 Wobbe=50.306..50.306 CO2=8002..8002" => ""
  "HV=39.258.. RD=..0.6089" => "HV low, RD high"
  "Wobbe=50.307.. nC5=..501 CO2=8003.. C6+=..698 N2=0.." => "C6+ high, CO2 low, nC5 high, Wobbe low"
  "HV=..100000000000000000000 CH4=18446744073709551616.." => "CH4 low"
}
