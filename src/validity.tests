import ./correlation { Walls }
import ./formula
import ./samples { pipe_conditions }

fn why_not(correlation: Correlation, conditions: Conditions) -> Text {
  match judge(correlation, conditions) {
    :valid(_) => "valid"
    :rejected(unmet) => unmet.explanation()
  }
}

test "a valid correlation gives its Nusselt number" {
  verdict = judge(samples.correlation("dittus-boelter-heating"), pipe_conditions(100_000.0))
  expect verdict is :valid(nusselt) and nusselt.is_near(230.0, 1e-9)
}

test "a range includes its ends, and nothing beyond rounding" {
  gnielinski = samples.correlation("gnielinski")
  for reynolds in [3e3, 5e6] {
    expect why_not(gnielinski, pipe_conditions(reynolds)) == "valid"
  }

  for reynolds in [F64(3e3).nextafter(0.0), F64(5e6).nextafter(6e6)] {
    expect why_not(gnielinski, pipe_conditions(reynolds)) == "valid"
  }

  for reynolds in [2_999.999_999_99, 5_000_000.000_01] {
    expect why_not(gnielinski, pipe_conditions(reynolds)) == "It needs 3000 <= Re <= 5000000."
  }
}

test "each kind of failed condition is explained" {
  (name, explanation) = each(
    ("plate-laminar", "It's for a plate."),
    ("dittus-boelter-cooling", "It's only for cooling the fluid."),
    ("hausen", "It needs Re <= 2300."),
    (
      "sieder-tate",
      "It needs mu_over_mu_wall, but the wall's temperature is outside the fluid's table.",
    ),
  )

  expect why_not(samples.correlation(name), pipe_conditions(20_000.0)) == explanation
}

test "a formula with no usable result is rejected, though its ranges hold" {
  nusselt =
    formula.parse(each("0", "1000 - Re", "1 / 0", "1e300", "1e-300")) else panic("it parses")
  broken = Correlation { ..samples.correlation("gnielinski"), nusselt }
  expect judge(broken, pipe_conditions(20_000.0)) == :rejected(:usable_result)
}

test "of several failed conditions, the first is listed" {
  conditions = pipe_conditions(20_000.0)
  var correlation = Correlation {
    shape: :pipe,
    wall: :flux,
    only_when: :cooling,
    ranges: [
      Range { group: :prandtl, min: 2.0 },
      Range { group: :viscosity_ratio, max: 10.0 },
      Range { group: :reynolds, max: 10.0 },
    ],
    nusselt: formula.parse("0") else panic("it parses"),
    uncertainty_percent: 5.0,
  }

  expect why_not(correlation, Conditions { ..conditions, shape: :plate }) == "It's for a pipe."
  expect why_not(correlation, conditions) == "It's only for a wall with a uniform heat flux."

  correlation.wall = :either
  expect why_not(correlation, conditions) == "It's only for cooling the fluid."

  correlation.only_when = none
  for i, explanation in [
    "It needs 2 <= Pr.",
    "It needs mu_over_mu_wall, but the wall's temperature is outside the fluid's table.",
    "It needs Re <= 10.",
  ] {
    expect why_not(correlation, conditions) == explanation
    correlation.ranges[i] = Range { group: :reynolds, min: 0.0 }
  }

  expect why_not(correlation, conditions) == "Its formula gives no usable Nusselt number here."
}

test "with no difference in temperature, the fluid isn't heated or cooled" {
  correlation = samples.correlation(each("dittus-boelter-heating", "dittus-boelter-cooling"))
  conditions = Conditions { ..pipe_conditions(20_000.0), direction: none }
  expect judge(correlation, conditions) is :rejected(:direction(_))
}

test "a failed range is sent with the value and the bounds" {
  :rejected(unmet) =
    judge(samples.correlation("hausen"), pipe_conditions(2_500.0)) else panic("valid")
  expect json.encode(unmet)
    == `{"condition":"range","value":2500,"range":{"group":"Re","max":2300}}`
}

test "a correlation for the other wall is rejected, and can't stand in" {
  cases: List<(Walls, WallKind, Text)> = [
    (:temperature, :temperature, "valid"),
    (:temperature, :flux, "It's only for a wall with a uniform temperature."),
    (:flux, :temperature, "It's only for a wall with a uniform heat flux."),
    (:flux, :flux, "valid"),
    (:either, :temperature, "valid"),
    (:either, :flux, "valid"),
  ]

  for (walls, wall, verdict) in cases {
    marked = Correlation { ..samples.correlation("gnielinski"), wall: walls }
    conditions = Conditions { ..pipe_conditions(20_000.0), wall }
    expect why_not(marked, conditions) == verdict
    expect (stretch(marked, conditions) is not none) == (verdict == "valid")
  }
}
