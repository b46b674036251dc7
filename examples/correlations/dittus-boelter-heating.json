{
  "shape": "pipe",
  "wall": "either",
  "nusselt": "0.023 * Re^0.8 * Pr^0.4",
  "ranges": [
    {"group": "Re", "min": 10000},
    {"group": "Pr", "min": 0.6, "max": 160},
    {"group": "L_over_D", "min": 10}
  ],
  "only_when": "heating",
  "uncertainty_percent": 25
}
