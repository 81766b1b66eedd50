import ./gas { certificate }

test "a composition lines up under the header" {
  cycle = Cycle { stream: :reference, backflush_tick: 961, outcome: :published(certificate) }
  expect [header(), row(7, 3725 * 50, cycle)] == [
    "cycle      time  gas        valve    C6+     N2    CH4    CO2   C2H6   C3H8    iC4    nC4    iC5    nC5",
    "    7   1:02:05  reference 19.22s   1000  25000 896000  10000  50000  10000   3000   3000   1000   1000",
  ]
}

test "a rejection takes the place of the shares" {
  cycle = Cycle { stream: :sample, backflush_tick: 600, outcome: :rejected(:unidentified(5001)) }
  expect row(12, 0, cycle)
    == "   12   0:00:00  sample    12.00s  rejected: 0.51% of the area is unidentified"
}

expect explain(:wrong_total(969_999)) == "the peaks add up to 96.99% of a full loop"
expect explain(:off_certificate(:pentane)) == "nC5 doesn't match the certificate"

expect explain(:valve_out_of_range(576))
  == "the valve would have to switch at 11.52s, out of its range"
