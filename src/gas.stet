// The components of natural gas, and the shares that are published for them.

pub const million = 1_000_000

// The components, in the order in which they reach the detector. Hexane and all that's heavier come
// first, as one peak, because they're flushed backward and skip the slow column.
pub table Component | formula: Str {
  heavies           | "C6+"
  nitrogen          | "N2"
  methane           | "CH4"
  carbon_dioxide    | "CO2"
  ethane            | "C2H6"
  propane           | "C3H8"
  isobutane         | "iC4"
  butane            | "nC4"
  isopentane        | "iC5"
  pentane           | "nC5"
}

pub const component_count = 10

// A number for each component, at the component's position.
pub type PerComponent = [Int; component_count]

// Each component's share of a gas, in parts per million.
pub type Composition { pub readonly shares: PerComponent }
  claim @shares.sum() == million
  claim every share in @shares { share >= 0 }

// Scales amounts to a million parts. What's lost in rounding one share is carried into the next.
pub fn Composition.of(amounts: PerComponent) -> Composition {
  require amounts.all(amount => amount >= 0), amounts.sum() > 0

  // Each share is less than one part from its exact value, so a component that's absent gets none.
  claim every at in 0..component_count {
    (result.shares[at] * amounts.sum() - amounts[at] * million).abs() < amounts.sum()
  }

  // Each running total, from the left, is the exact one rounded down.
  claim every count in 0..=component_count {
    0
      <= amounts[..count].sum() * million - result.shares[..count].sum() * amounts.sum()
      < amounts.sum()
  }

  total = amounts.sum()
  var shares = [0; component_count], carry = 0
  for at in 0..component_count {
    invariant 0 <= carry < total
    invariant shares[..at].sum() * total + carry == amounts[..at].sum() * million
    invariant every done in 0..at {
      shares[done] >= 0 and (shares[done] * total - amounts[done] * million).abs() < total
    }

    invariant every count in 0..=at {
      0 <= amounts[..count].sum() * million - shares[..count].sum() * total < total
    }

    due = amounts[at] * million + carry
    shares[at] = due / total
    carry = due % total
  }

  Composition { shares }
}

pub fn Composition.share(self, component: Component) -> Int { @shares[Int(component)] }

// What the cylinder of reference gas is certified to hold.
pub const certificate =
  Composition.of([1000, 25_000, 896_000, 10_000, 50_000, 10_000, 3000, 3000, 1000, 1000])
