{
  "overshoot_percent": 10,
  "regions": [{"name": "sky", "hours": {"dark": {"steady": 20}}}],
  "partners": [
    {"name": "Canada", "share": 60, "carried_minutes": -66, "proposals": [
      {"name": "CA-4", "moon": "dark", "seeing": "steady", "minimum_hours": 6, "targets": [
        {"name": "M81", "ra": 148.89, "dec": 69.07, "hours": 13}
      ]}
    ]},
    {"name": "Chile", "share": 40, "carried_minutes": 66, "proposals": [
      {"name": "CL-3", "moon": "dark", "seeing": "steady", "targets": [
        {"name": "NGC 253", "ra": 11.89, "dec": -25.29, "hours": 7}
      ]}
    ]}
  ]
}
