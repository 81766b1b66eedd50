// The gases that the simulated well can give.
import ./gas { Composition }

pub type Well = lean | pipeline | rich

pub table well_gas(well: Well) -> Composition {
  :lean     => Composition.of([0, 8000, 978_000, 4000, 9000, 1000, 0, 0, 0, 0])
  :pipeline => Composition.of([700, 15_000, 920_000, 8000, 40_000, 11_000, 2000, 2200, 600, 500])
  :rich     => Composition.of([6000, 9000, 760_000, 20_000, 110_000, 55_000, 10_000, 19_000, 5000, 6000])
}
