import ./samples

test "a row's temperature gives that row exactly" {
  water = samples.water()
  for row in water.rows { expect water.properties_at(row.temperature) == row }
}

test "each property is linear between two rows" {
  found = samples.water().properties_at(302.5) else panic("302.5 K is in the table")
  expect found.density.is_near(996.0, 1e-9)
  expect found.viscosity.is_near(815e-6, 1e-15)
  expect found.conductivity.is_near(0.61675, 1e-12)
  expect found.specific_heat.is_near(4178.75, 1e-9)
}

test "nothing is found even one bit outside the table" {
  outside = each(F64(280).nextafter(0.0), F64(370).nextafter(400.0), F64.nan(), F64.infinity())
  expect samples.water().properties_at(outside) is none
}

test "the largest and smallest values may be neighbors" (percent: u8) {
  first = Properties {
    temperature: 100.0,
    density: 1e9,
    viscosity: 1e-9,
    conductivity: 1e9,
    specific_heat: 1e-9,
  }

  last = Properties { ..first, temperature: 200.0, density: 1e-9, viscosity: 1e9 }
  found = Fluid { rows: [first, last] }.properties_at(100.0 + F64(percent))
  expect (found is not none) == (percent <= 100)
}
