// The simulated columns: a short one that the backflush valve can reverse, and then a slow one.
//
// Times here are seconds of flow, which pass faster or slower with the pressure and the heat.
import math
import ./gas { Component, Composition }
import ./instrument { ticks_per_second }

data Physics {
  short_seconds: F64,  // to leave the short column, when new
  total_seconds: F64,  // to reach the detector through both
  aging: F64,          // how much of the drift it feels
  area_per_part: F64,  // the detector's response
}

// The controller has its own figures, from a factory sheet, which are near these but not the same.
fn physics(component: Component) -> Physics {
  (short_seconds, total_seconds, aging, area_per_part) = match component {
    :nitrogen => (2.9, 43.2, 0.8, 541.0)
    :methane => (3.2, 50.3, 0.81, 468.0)
    :carbon_dioxide => (3.8, 62.1, 0.84, 633.0)
    :ethane => (4.4, 74.5, 0.87, 655.0)
    :propane => (6.5, 100.9, 0.91, 858.0)
    :isobutane => (9.0, 130.6, 0.94, 1049.0)
    :butane => (10.5, 149.1, 0.96, 1121.0)
    :isopentane => (14.5, 190.8, 0.99, 1303.0)
    :pentane => (16.1, 211.4, 1.0, 1388.0)
    :heavies => (24.2, 322.0, 1.04, 1575.0)
  }

  Physics { short_seconds, total_seconds, aging, area_per_part }
}

// A band's deviation as it leaves the short column, as a share of its time there.
const short_spread = 0.04

// The way back skips the slow column, so it takes only this share of the way in.
const return_share = 0.25

// Beyond this many deviations from its middle, the largest band is under a tenth of a count.
const reach = 6.0

// Gas that's on its way to the detector, where it will draw a Gaussian peak.
type Band { start: F64, middle: F64, per_width: F64, height: F64 }

type Puff { gas: Composition, size: F64, injected_at: F64 }

pub type Columns {
  pub drift: F64 = 0.0,
  clock: F64 = 0.0,
  puff: Puff? = none,  // what has been injected, until the backflush divides it
  pub readonly is_reversed: Bool = false,
  bands: List<Band> = [],  // by their start

  // What the latest backflush got wrong, as shares of the heavies and of the pentane.
  pub readonly heavies_leaked: F64 = 0.0,
  pub readonly pentane_lost: F64 = 0.0,
}

pub fn Columns.new() -> Columns { Columns {} }

pub inline fn Columns.advance(edit self, seconds: F64) {
  @clock += seconds
  if @bands.first() is some(band) and @clock - band.middle > band.middle - band.start {
    _ = @bands.remove(0)
  }
}

// Returns the counts that the gas now in the detector adds to its baseline.
pub inline fn Columns.signal(self) -> F64 {
  var counts = 0.0
  for band in @bands {
    if band.start > @clock { break }
    distance = (@clock - band.middle) * band.per_width
    counts += band.height * (-0.5 * distance * distance).exp()
  }

  counts
}

pub fn Columns.inject(edit self, gas: Composition, size: F64) {
  if @is_reversed { panic("a sample was injected against the backflush") }
  if @puff is not none { panic("the last sample was never flushed backward") }
  puff = Puff { gas, size, injected_at: @clock }
  @puff = puff

  // Nitrogen leaves the short column before any valve switches. It can't wait for the backflush
  // like the rest, since on the fastest columns it's already at the detector by then.
  @pass_on(puff, :nitrogen, share: 1.0)
}

// Adds about 1% of a compound that arrives between ethane and propane.
pub fn Columns.contaminate(edit self, size: F64) {
  @send(@clock, 87.0 * (1.0 + @drift * 0.9), 7_500_000.0 * size)
}

// What has left the short column goes on through the slow one. The rest comes back as one band.
pub fn Columns.backflush(edit self) {
  @is_reversed = true
  puff = @puff.take() else return
  elapsed = @clock - puff.injected_at
  var flushed_area = 0.0
  for component in Component.all {
    if component is :nitrogen { continue }
    short_seconds = physics(component).short_seconds * @stretch(component)
    passed = normal_share_below((elapsed / short_seconds - 1.0) / short_spread)
    @pass_on(puff, component, passed)
    flushed_area += @area(puff, component) * (1.0 - passed)
    if component is :heavies { @heavies_leaked = passed }
    if component is :pentane { @pentane_lost = 1.0 - passed }
  }

  @send(puff.injected_at, elapsed * (1.0 + return_share), flushed_area)
}

// The valve stays forward when it should have switched, so all of the gas goes on.
pub fn Columns.miss_backflush(edit self) {
  puff = @puff.take() else return
  for component in Component.all {
    if component is not :nitrogen { @pass_on(puff, component, share: 1.0) }
  }

  @heavies_leaked = 1.0
  @pentane_lost = 0.0
}

pub fn Columns.forward(edit self) { @is_reversed = false }

fn normal_share_below(deviations: F64) -> F64 { 0.5 * (-deviations / F64(2).sqrt()).erfc() }

fn Columns.stretch(self, component: Component) -> F64 { 1.0 + @drift * physics(component).aging }

fn Columns.area(self, puff: Puff, component: Component) -> F64 {
  gain = puff.size * (1.0 + @drift / 4.0)  // Older columns also leave gas in the detector longer.
  F64(puff.gas.share(component)) * physics(component).area_per_part * gain
}

// Sends a share of a component on through the slow column.
fn Columns.pass_on(edit self, puff: Puff, component: Component, share: F64) {
  seconds = physics(component).total_seconds * @stretch(component)
  @send(puff.injected_at, seconds, @area(puff, component) * share)
}

fn Columns.send(edit self, injected_at: F64, seconds: F64, area: F64) {
  width = 0.25 + 0.008 * seconds
  middle = injected_at + seconds
  height = area / (width * F64(ticks_per_second) * math.tau.sqrt())
  @bands.push(Band { start: middle - reach * width, middle, per_width: 1.0 / width, height })
  @bands.sort_by(band => band.start)
}
