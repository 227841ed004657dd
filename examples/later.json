{
  "name": "Quebrada del Cóndor",
  "bounds": {"west": 512000, "south": 7431000, "east": 514800, "north": 7433400},
  "sensors": {"line_spacing": 200, "station_spacing": 50, "max_move": 60},
  "sources": {"line_spacing": 200, "station_spacing": 50, "max_move": 150},
  "range": 900,
  "forbidden": [
    {
      "shape": "polygon",
      "name": "Laguna Verde",
      "corners": [
        [512620, 7432380], [512760, 7432250], [512980, 7432230], [513150, 7432340],
        [513220, 7432520], [513100, 7432700], [512900, 7432760], [512790, 7432640],
        [512650, 7432570]
      ],
      "margin": 25
    },
    {
      "shape": "polygon",
      "name": "Caserío",
      "corners": [[513950, 7431620], [514260, 7431560], [514310, 7431790], [514010, 7431860]]
    },
    {"shape": "circle", "name": "Petroglifos", "centre": [514150, 7432720], "radius": 130},
    {"shape": "circle", "name": "Pozo 7", "centre": [512700, 7431480], "radius": 70},
    {
      "shape": "corridor",
      "name": "Gasoducto",
      "path": [[513180, 7430900], [513420, 7431700], [513510, 7432300], [513620, 7433500]],
      "margin": 35
    },
    {"shape": "circle", "name": "Tumba", "centre": [512875, 7432056], "radius": 60}
  ]
}
