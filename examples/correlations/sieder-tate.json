{
  "shape": "pipe",
  "wall": "either",
  "nusselt": "0.027 * Re^0.8 * Pr^(1/3) * mu_over_mu_wall^0.14",
  "ranges": [
    {"group": "Re", "min": 10000},
    {"group": "Pr", "min": 0.7, "max": 16700},
    {"group": "L_over_D", "min": 10}
  ],
  "uncertainty_percent": 20
}
