// A contract's limits on the figures that are printed for a gas.
import big { Nat }
import system
import ./figures { Figures, TableColumn, all_columns }

// The ends are counted in the column's last decimal, as its figures are. They may be of any size.
pub data Limit { column: TableColumn, low: Nat?, high: Nat? }

// A limit is written NAME=LOW..HIGH.
pub Limit is FromText {
  misfit = "must be NAME=LOW..HIGH, as in Wobbe=47.2..51.41 or CO2=..20000, with a column's heading, no more decimals than it prints, and LOW at most HIGH"

  fn read(text: Str) -> Limit? {
    (name, some(ends)) = text.cut('=') else return none
    (low_text, some(high_text)) = ends.cut_text("..") else return none
    column = try all_columns.first_where(each => each.heading() == name)
    low = if low_text.is_empty() { none } else { some(try read_end(low_text, column)) }
    high = if high_text.is_empty() { none } else { some(try read_end(high_text, column)) }
    if low is none and high is none { return none }
    if low is some(least) and high is some(most) and least.compare(most) > 0 { return none }
    Limit { column, low, high }
  }
}

pub Limit is Shown {
  fn text(self) -> Text {
    (low, high) = (write_end(@low, @column), write_end(@high, @column))
    "{@column.heading()}={low}..{high}"
  }
}

fn read_end(text: Str, column: TableColumn) -> Nat? {
  (whole, after_point) = text.cut('.')
  fraction = after_point else ""
  if whole.is_empty() or after_point == "" or fraction.size > column.decimals() { return none }
  Nat.parse_decimal("{whole}{fraction.pad_end(column.decimals(), '0')}", system.no_limit)
}

fn write_end(end: Nat?, column: TableColumn) -> Text {
  end.map(count => column.place_point(count.decimal())) else ""
}

pub type Side = low | high
pub data Breach { column: TableColumn, side: Side }

// Returns the figures that are outside their limits, in column order.
pub fn find_breaches(figures: Figures, limits: [Limit]) -> List<Breach> {
  // Gas passes exactly when it's within every limit, and a figure at an end is within it.
  claim result.is_empty() == every limit in limits { meets_limit(figures.get(limit.column), limit) }

  // Every breach is listed, on its right side, and nothing else is.
  claim every limit in limits {
    if is_below(figures.get(limit.column), limit) {
      result.has(Breach { column: limit.column, side: :low })
    }
  }

  claim every limit in limits {
    if is_above(figures.get(limit.column), limit) {
      result.has(Breach { column: limit.column, side: :high })
    }
  }

  claim every breach in result {
    figure = figures.get(breach.column)
    any limit in limits {
      limit.column == breach.column
        and if breach.side is :low { is_below(figure, limit) } else { is_above(figure, limit) }
    }
  }

  claim every at in 1..result.size {
    result[at - 1].column.position() <= result[at].column.position()
  }

  var breaches = List<Breach>()
  for limit in limits {
    column = limit.column
    figure = Nat.from_u64(u64(figures.get(column)))
    if limit.low is some(low) and figure.compare(low) < 0 {
      breaches.push(Breach { column, side: :low })
    }

    if limit.high is some(high) and figure.compare(high) > 0 {
      breaches.push(Breach { column, side: :high })
    }
  }

  breaches.sort_by(breach => breach.column.position())
  breaches
}

spec fn is_below(figure: Int, limit: Limit) -> Bool {
  limit.low is some(low) and figure < low.value()
}

spec fn is_above(figure: Int, limit: Limit) -> Bool {
  limit.high is some(high) and figure > high.value()
}

pub spec fn meets_limit(figure: Int, limit: Limit) -> Bool {
  (limit.low is none or (limit.low is some(low) and low.value() <= figure))
    and (limit.high is none or (limit.high is some(high) and figure <= high.value()))
}
