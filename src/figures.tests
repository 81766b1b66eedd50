test TableColumn.format {
  :share(:methane), 919_989 => "919989"
  :share(:heavies), 0       => "0"
  :heating_value, 39_007    => "39.007"
  :relative_density, 6090   => "0.6090"
  :relative_density, 10_004 => "1.0004"
  :wobbe, 0                 => "0.000"
}
