const ticks = [959, 960, 979, 980, 1020, 1021, 1040, 1041]

expect ticks.filter(tick => is_near(tick, 1000, percent: 2)) == [980, 1020]
expect ticks.filter(tick => is_near(tick, 1000, percent: 4)) == [960, 979, 980, 1020, 1021, 1040]
