{
  "shape": "plate",
  "wall": "flux",
  "nusselt": "0.68 * Re^0.5 * Pr^(1/3)",
  "ranges": [
    {"group": "Re", "max": 500000},
    {"group": "Pr", "min": 0.6}
  ],
  "uncertainty_percent": 5
}
