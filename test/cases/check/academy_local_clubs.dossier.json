{
  "club": "Northbridge",
  "as_of": "2026-09-01",
  "associations": {"England": ["Northbridge", "Eastham"], "France": ["Valmont"]},
  "players": [
    {"name": "Dan Reeve", "born": "2000-03-01",
     "registrations": [{"club": "Northbridge", "from": "2023-07-01"}],
     "academy": [{"club": "Eastham", "from": "2016-07-01", "to": "2019-06-30"}]},
    {"name": "Owen Pryce", "born": "2000-03-01",
     "registrations": [{"club": "Northbridge", "from": "2023-07-01"}],
     "academy": [{"club": "Eastham", "from": "2016-07-02", "to": "2019-06-30"}]},
    {"name": "Rui Matos", "born": "2000-03-01",
     "registrations": [{"club": "Northbridge", "from": "2023-07-01"}],
     "academy": [{"club": "Northbridge", "from": "2019-07-01", "to": "2019-07-01"}, {"club": "Valmont", "from": "2016-07-01", "to": "2019-06-30"}]}
  ],
  "competitions": [
    {"name": "League", "limits": {"places": 3, "reserved": 1},
     "training": {"associations": ["England"], "from_age": 15, "to_age": 21, "window": "birthdays", "days": 1095, "loans_count_for": "borrower", "academy_counts": true},
     "list": ["Dan Reeve", "Owen Pryce", "Rui Matos"]}
  ]
}
