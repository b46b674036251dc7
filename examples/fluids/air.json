{"rows": [
  {"temperature": 250, "density": 1.3947, "viscosity": 15.96e-6, "conductivity": 0.0223, "specific_heat": 1006},
  {"temperature": 300, "density": 1.1614, "viscosity": 18.46e-6, "conductivity": 0.0263, "specific_heat": 1007},
  {"temperature": 350, "density": 0.995, "viscosity": 20.82e-6, "conductivity": 0.03, "specific_heat": 1009},
  {"temperature": 400, "density": 0.8711, "viscosity": 23.01e-6, "conductivity": 0.0338, "specific_heat": 1014},
  {"temperature": 450, "density": 0.774, "viscosity": 25.07e-6, "conductivity": 0.0373, "specific_heat": 1021},
  {"temperature": 500, "density": 0.6964, "viscosity": 27.01e-6, "conductivity": 0.0407, "specific_heat": 1030}
]}
