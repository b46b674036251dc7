{
  "shape": "pipe",
  "wall": "flux",
  "nusselt": "(4.364^3 + 0.6^3 + (1.953 * Gz^(1/3) - 0.6)^3)^(1/3)",
  "ranges": [
    {"group": "Re", "max": 2300}
  ],
  "uncertainty_percent": 15
}
