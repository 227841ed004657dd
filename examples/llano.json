{
  "name": "Llano",
  "bounds": {"west": 0, "south": 0, "east": 1400, "north": 1200},
  "sensors": {"line_spacing": 200, "station_spacing": 50, "max_move": 60},
  "sources": {"line_spacing": 200, "station_spacing": 50, "max_move": 150},
  "range": 600,
  "forbidden": [
    {"shape": "circle", "name": "Pozo", "centre": [300, 900], "radius": 70},
    {"shape": "corridor", "name": "Ruta", "path": [[0, 200], [1400, 450]], "margin": 20},
    {"shape": "polygon", "name": "Salar", "corners": [[800, 600], [1200, 700], [950, 1000]], "margin": 10}
  ]
}
