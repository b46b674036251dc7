{"rows": [
  {"temperature": 280, "density": 1000, "viscosity": 1422e-6, "conductivity": 0.582, "specific_heat": 4198},
  {"temperature": 290, "density": 999, "viscosity": 1080e-6, "conductivity": 0.598, "specific_heat": 4184},
  {"temperature": 300, "density": 997, "viscosity": 855e-6, "conductivity": 0.613, "specific_heat": 4179},
  {"temperature": 310, "density": 993, "viscosity": 695e-6, "conductivity": 0.628, "specific_heat": 4178},
  {"temperature": 320, "density": 989, "viscosity": 577e-6, "conductivity": 0.64, "specific_heat": 4180},
  {"temperature": 330, "density": 984, "viscosity": 489e-6, "conductivity": 0.65, "specific_heat": 4184},
  {"temperature": 340, "density": 979, "viscosity": 420e-6, "conductivity": 0.66, "specific_heat": 4188},
  {"temperature": 350, "density": 974, "viscosity": 365e-6, "conductivity": 0.668, "specific_heat": 4195},
  {"temperature": 360, "density": 967, "viscosity": 324e-6, "conductivity": 0.674, "specific_heat": 4203},
  {"temperature": 370, "density": 961, "viscosity": 289e-6, "conductivity": 0.679, "specific_heat": 4214}
]}
