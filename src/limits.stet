// A contract's limits on the figures that are printed for a gas.
import big { Nat }
import system
import ./figures { Column, all_columns }

// The ends are counted in the column's last decimal, as its figures are. They may be of any size.
pub data Limit { column: Column, low: Nat?, high: Nat? }

// A limit is written NAME=LOW..HIGH.
pub Limit is FromText {
  misfit = "must be NAME=LOW..HIGH, as in Wobbe=47.2..51.41 or CO2=..20000, with a column's heading, no more decimals than it prints, and LOW at most HIGH"

  fn read(text: Str) -> Limit? {
    (name, some(ends)) = text.cut('=') else return none
    (low_text, some(high_text)) = ends.cut_text("..") else return none
    column = try all_columns.first_where(each => each.heading() == name)
    low = if low_text.is_empty() { none } else { some(try read_end(low_text, column)) }
    high = if high_text.is_empty() { none } else { some(try read_end(high_text, column)) }
    if low is none and high is none { return none }
    if low is some(least) and high is some(most) and least.compare(most) > 0 { return none }
    Limit { column, low, high }
  }
}

pub Limit is Shown {
  fn text(self) -> Text {
    (low, high) = (write_end(@low, @column), write_end(@high, @column))
    "{@column.heading()}={low}..{high}"
  }
}

fn read_end(text: Str, column: Column) -> Nat? {
  (whole, after_point) = text.cut('.')
  fraction = after_point else ""
  if whole.is_empty() or after_point == "" or fraction.size > column.decimals() { return none }
  Nat.parse_decimal("{whole}{fraction.pad_end(column.decimals(), '0')}", system.no_limit)
}

fn write_end(end: Nat?, column: Column) -> Text {
  end.map(count => column.place_point(count.decimal())) else ""
}
