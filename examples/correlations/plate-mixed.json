{
  "shape": "plate",
  "wall": "either",
  "nusselt": "(0.037 * Re^0.8 - 871) * Pr^(1/3)",
  "ranges": [
    {"group": "Re", "min": 500000, "max": 100000000},
    {"group": "Pr", "min": 0.6, "max": 60}
  ],
  "uncertainty_percent": 15
}
