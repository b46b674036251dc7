// The dimensionless groups that correlations are written in.
import json { Json }

pub table Group   | symbol: Str       | is_for_pipes_only: Bool {
  reynolds        | "Re"              | false
  prandtl         | "Pr"              | false
  peclet          | "Pe"              | false
  graetz          | "Gz"              | true
  length_ratio    | "L_over_D"        | true
  viscosity_ratio | "mu_over_mu_wall" | true
}

pub Group is Json {
  reynolds as "Re"
  prandtl as "Pr"
  peclet as "Pe"
  graetz as "Gz"
  length_ratio as "L_over_D"
  viscosity_ratio as "mu_over_mu_wall"
}

// The value of each group. A plate has only the first three, and the viscosity ratio is also
// missing if the wall's temperature is outside the fluid's table.
pub data Groups {
  reynolds: F64,
  prandtl: F64,
  peclet: F64,
  graetz: F64? = none,
  length_ratio: F64? = none,
  viscosity_ratio: F64? = none,
}

pub Groups is Json {
  reynolds as "Re"
  prandtl as "Pr"
  peclet as "Pe"
  graetz as "Gz"
  length_ratio as "L_over_D"
  viscosity_ratio as "mu_over_mu_wall"
}

pub fn Groups.get(self, group: Group) -> F64? {
  match group {
    :reynolds => @reynolds
    :prandtl => @prandtl
    :peclet => @peclet
    :graetz => @graetz
    :length_ratio => @length_ratio
    :viscosity_ratio => @viscosity_ratio
  }
}

test "a group and its value are written under the symbol that formulas use" {
  groups = Groups {
    reynolds: 1.0,
    prandtl: 2.0,
    peclet: 3.0,
    graetz: 4.0,
    length_ratio: 5.0,
    viscosity_ratio: 6.0,
  }

  group = each(Group.all)
  expect json.parse(json.encode(groups)).at(group.symbol).float() == groups.get(group)
  expect json.encode(group) == json.quote(group.symbol)
}
