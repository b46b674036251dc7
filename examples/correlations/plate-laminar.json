{
  "shape": "plate",
  "wall": "temperature",
  "nusselt": "0.664 * Re^0.5 * Pr^(1/3)",
  "ranges": [
    {"group": "Re", "max": 500000},
    {"group": "Pr", "min": 0.6}
  ],
  "uncertainty_percent": 5
}
