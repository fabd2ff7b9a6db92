{
  "club": "Northbridge",
  "as_of": "2026-09-01",
  "associations": {"England": ["Northbridge", "Eastham"], "France": ["Valmont"]},
  "players": [
    {"name": "Sam Birch", "born": "2008-05-02",
     "registrations": [{"club": "Northbridge", "from": "2025-01-01"}],
     "academy": [{"club": "Northbridge", "from": "2023-08-15", "to": "2024-12-31"}]},
    {"name": "Josh Okafor", "born": "2008-05-02",
     "registrations": [{"club": "Northbridge", "from": "2025-01-01"}],
     "academy": [{"club": "Northbridge", "from": "2023-08-15", "to": "2024-12-30"}]}
  ],
  "competitions": [
    {"name": "League", "limits": {"places": 2, "reserved": 1, "reserved_for_club_trained": 1},
     "training": {"associations": ["England"], "from_age": 15, "to_age": 21, "window": "birthdays", "days": 1500, "loans_count_for": "borrower", "entire_seasons": {"count": 3, "from": "08-15", "to": "05-25"}, "academy_counts": true},
     "list": ["Sam Birch", "Josh Okafor"]}
  ]
}
