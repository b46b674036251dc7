{
  "shape": "pipe",
  "wall": "temperature",
  "nusselt": "3.66 + 0.0668 * Gz / (1 + 0.04 * Gz^(2/3))",
  "ranges": [
    {"group": "Re", "max": 2300}
  ],
  "uncertainty_percent": 15
}
