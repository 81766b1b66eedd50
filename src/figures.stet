// The figures that are printed for a gas, and the columns of the table that they go in.
import ./gas { Component, Composition }
import ./quality { Quality }

pub type TableColumn = share(Component) | heating_value | relative_density | wobbe

pub const share_columns: List<TableColumn> = Component.all.map(each => TableColumn.share(each))

pub const all_columns: List<TableColumn> =
  share_columns + [:heating_value, :relative_density, :wobbe]

pub fn TableColumn.position(self) -> Int {
  all_columns.find(self) else panic("every column is listed")
}

pub fn TableColumn.heading(self) -> Str {
  match self {
    :share(component) => component.formula
    :heating_value => "HV"
    :relative_density => "RD"
    :wobbe => "Wobbe"
  }
}

pub fn TableColumn.decimals(self) -> Size {
  match self {
    :share(_) => 0
    :heating_value | :wobbe => 3
    :relative_density => 4
  }
}

// Writes a figure that's counted in this column's last decimal.
pub fn TableColumn.format(self, figure: Int) -> Text { @place_point("{figure}") }

pub fn TableColumn.place_point(self, digits: Str) -> Text {
  var text = digits.pad_start(@decimals() + 1, '0')
  if @decimals() > 0 { text.insert(text.size - @decimals(), ".") }
  text
}

// A gas's shares, and the quality that comes from those same shares.
pub type Figures { composition: Composition, quality: Quality }
  claim @quality == Quality.of(@composition)

pub fn Figures.of(composition: Composition) -> Figures {
  claim result.composition == composition

  Figures { composition, quality: Quality.of(composition) }
}

// Returns a column's figure, counted in its last decimal.
pub fn Figures.get(self, column: TableColumn) -> Int {
  match column {
    :share(component) => @composition.share(component)
    :heating_value => @quality.heating_value
    :relative_density => @quality.relative_density
    :wobbe => @quality.wobbe
  }
}
