// Finds and integrates the detector's peaks in one pass, in a fixed amount of memory.
//
// Each reading only adds to a running total, which is noted at the end of every bunch of readings.
// Levels, slopes and areas are all differences between such totals. Positions here count bunches.
//
// Peaks that follow each other with no quiet stretch between them are a cluster. They're divided at
// the valleys, and share one straight baseline from the cluster's start to its end.
import ./instrument { Counts, Tick, full_scale, run_ticks }

const bunch_ticks = 10

// A level sums this many bunches on each side of its position, and a slope compares that many.
const level_reach = 2
const slope_reach = 5

// The least slope that isn't noise. It's 12 counts a second, or six deviations of the noise.
const slope_threshold = 600

// A peak has begun before its slope is noticed, so its start is set back by two seconds.
const lead_bunches = 10

// Six flat seconds end a cluster. That's longer than the top of the broadest peak.
const quiet_bunches = 30

// Noise can start a cluster, but rises by only about 10 counts. So one that's still open when the
// run ends has to have risen by over 30, which is about six parts per million of pentane.
const max_faint_rise = 30 * 2 * level_reach * bunch_ticks

const history_size = 32  // This has to exceed level_reach + lead_bunches + slope_reach.
pub const max_peaks = 32

// An area is a sum of readings above the baseline.
pub type Area = Int where 1 <= it <= run_ticks * full_scale
pub data Peak { tick: Tick, area: Area }

// A run's peaks, in order of time. If it ended during a cluster, it lacks that one, and it's cut
// off unless the cluster was faint.
pub data Chromatogram { peaks: List<Peak>, is_cut_off: Bool }

// Why a signal's peaks can't be trusted.
pub type Flaw = off_scale | too_many_peaks

type Phase = baseline | rising | falling
type Point { at: Int = 0, level: Int = 0, total: Int = 0 }

// One peak's part of a cluster. Its area includes the baseline until the cluster ends.
type Span { from: Int = 0, to: Int = 0, apex: Int = 0, area: Int = 0 }

pub type Integrator {
  total: Int = 0,
  ticks_in_bunch: Int = 0,
  bunches: Int = 0,
  totals: [Int; history_size] = [0; history_size],  // a ring of the latest totals
  phase: Phase = :baseline,
  flat_bunches: Int = 0,
  cluster_start: Point = Point {},
  cluster_top: Int = 0,  // its highest level so far
  cluster_end: Int = 0,  // of the last cluster
  peak_start: Point = Point {},
  apex: Point = Point {},
  valley: Point = Point {},
  spans: [Span; max_peaks] = [Span {}; max_peaks],
  span_count: Int = 0,
  first_in_cluster: Int = 0,
  flaw: Flaw? = none,
}

pub fn Integrator.new() -> Integrator { Integrator {} }

// Takes the next reading. An integrator is for one run, of at most `run_ticks` readings.
pub inline fn Integrator.push(edit self, reading: Counts) {
  claim never allocates
  claim @went_off_scale() == (old @went_off_scale() or not is_on_scale(reading))

  if reading == 0 or reading == full_scale { @flaw = :off_scale }
  @total += reading
  @ticks_in_bunch += 1
  if @ticks_in_bunch == bunch_ticks { @end_bunch() }
}

// Fails with the signal's Flaw, if it had one.
pub fn Integrator.finish(self) -> Chromatogram {
  claim (fails Flaw.off_scale) == @went_off_scale()

  if @flaw is some(flaw) { fail flaw }

  // A step or a dip in the baseline can leave a span that has no area above it.
  spans = @spans[..@first_in_cluster].filter(span => span.area > 0)
  peaks = spans.map(span => Peak { tick: span.apex * bunch_ticks, area: span.area })
  is_cut_off = @phase is not :baseline and @cluster_top - @cluster_start.level > max_faint_rise
  Chromatogram { peaks, is_cut_off }
}

pub spec fn Integrator.went_off_scale(self) -> Bool { @flaw == :off_scale }

// A reading at either end of the 24-bit converter's scale may stand for anything beyond it.
pub spec fn is_on_scale(reading: Int) -> Bool { 0 < reading < 16_777_215 }

inline fn Integrator.total_at(self, at: Int) -> Int { @totals[at & (history_size - 1)] }

inline fn Integrator.point(self, at: Int) -> Point {
  level = @total_at(at + level_reach) - @total_at(at - level_reach)
  Point { at, level, total: @total_at(at) }
}

fn Integrator.end_bunch(edit self) {
  claim @went_off_scale() == old @went_off_scale()

  @ticks_in_bunch = 0
  @bunches += 1
  @totals[@bunches & (history_size - 1)] = @total

  // A slope needs the readings on both sides, so the search trails the signal.
  at = @bunches - slope_reach
  if at < lead_bunches + level_reach { return }
  slope = @total - 2 * @total_at(at) + @total_at(at - slope_reach)

  if @phase is not :baseline {
    @follow_cluster(@point(at), slope)
  } else if slope > slope_threshold {
    @cluster_start = @point(max(at - lead_bunches, @cluster_end))
    @cluster_top = @cluster_start.level
    @start_peak(@cluster_start, @point(at))
  }

  // This doesn't trail the signal, or it would miss a peak that begins in a run's last moment.
  @cluster_top = max(@cluster_top, @point(@bunches - level_reach).level)
}

fn Integrator.start_peak(edit self, start: Point, here: Point) {
  @phase = :rising
  @peak_start = start
  @apex = here
  @flat_bunches = 0
}

fn Integrator.follow_cluster(edit self, here: Point, slope: Int) {
  if @phase is :rising {
    if here.level > @apex.level { @apex = here }
    if slope < -slope_threshold {
      @phase = :falling
      @valley = here
    }
  } else {
    if here.level < @valley.level { @valley = here }
    if slope > slope_threshold {
      @end_peak(@valley)
      @start_peak(@valley, here)
    }
  }

  @flat_bunches = if slope.abs() <= slope_threshold { @flat_bunches + 1 } else { 0 }
  if @flat_bunches == quiet_bunches { @end_cluster(here) }
}

fn Integrator.end_peak(edit self, end: Point) {
  if @span_count == max_peaks {
    @flaw = @flaw else :too_many_peaks
    return
  }

  area = end.total - @peak_start.total
  @spans[@span_count] = Span { from: @peak_start.at, to: end.at, apex: @apex.at, area }
  @span_count += 1
}

fn Integrator.end_cluster(edit self, end: Point) {
  @end_peak(end)
  start = @cluster_start
  for edit span in @spans[@first_in_cluster..@span_count] {
    span.area -= baseline_area(start, end, span.from, span.to)
  }

  @first_in_cluster = @span_count
  @cluster_end = end.at
  @phase = :baseline
}

// Returns the area between two positions under the straight line from start to end, which is the
// width times the line's height in the middle.
fn baseline_area(start: Point, end: Point, from: Int, to: Int) -> Int {
  twice_middle = from + to
  height = start.level * (2 * end.at - twice_middle) + end.level * (twice_middle - 2 * start.at)
  (to - from) * height / (2 * (end.at - start.at) * 2 * level_reach)
}
