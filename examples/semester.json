{
  "regions": [
    {"name": "autumn", "ra_from": 330, "ra_to": 90, "hours": {
      "bright": {"poor": 6, "average": 4},
      "gray": {"average": 5},
      "dark": {"average": 4, "steady": 6}
    }},
    {"name": "spring", "ra_from": 150, "ra_to": 240, "hours": {
      "bright": {"average": 5},
      "dark": {"average": 7.5, "steady": 2.5}
    }}
  ],
  "partners": [
    {"name": "Canada", "share": 60, "proposals": [
      {"name": "CA-1", "moon": "dark", "seeing": "steady", "targets": [
        {"name": "M31", "ra": 10.68, "dec": 41.27, "hours": 5}
      ]},
      {"name": "CA-2", "moon": "dark", "seeing": "average", "minimum_hours": 8, "targets": [
        {"name": "M87", "ra": 187.71, "dec": 12.39, "hours": 12}
      ]},
      {"name": "CA-3", "moon": "gray", "seeing": "average", "targets": [
        {"name": "M33", "ra": 23.46, "dec": 30.66, "hours": 4.25}
      ]}
    ]},
    {"name": "Chile", "share": 40, "proposals": [
      {"name": "CL-1", "moon": "bright", "seeing": "poor", "targets": [
        {"name": "Mira", "ra": 34.84, "dec": -2.98, "hours": 8},
        {"name": "Spica", "ra": 201.3, "dec": -11.16, "hours": 3}
      ]},
      {"name": "CL-2", "moon": "dark", "seeing": "steady", "minimum_hours": 3, "targets": [
        {"name": "NGC 253", "ra": 11.89, "dec": -25.29, "hours": 4}
      ]}
    ]}
  ]
}
