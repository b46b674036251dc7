{
  "shape": "pipe",
  "wall": "either",
  "nusselt": "(0.79 * ln(Re) - 1.64)^-2 / 8 * (Re - 1000) * Pr / (1 + 12.7 * sqrt((0.79 * ln(Re) - 1.64)^-2 / 8) * (Pr^(2/3) - 1))",
  "ranges": [
    {"group": "Re", "min": 3000, "max": 5000000},
    {"group": "Pr", "min": 0.5, "max": 2000},
    {"group": "L_over_D", "min": 10}
  ],
  "uncertainty_percent": 10
}
