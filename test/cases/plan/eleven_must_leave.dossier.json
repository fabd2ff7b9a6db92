{
  "club": "Northbridge",
  "as_of": "2026-09-01",
  "associations": {"England": ["Northbridge", "Eastham"], "Wales": ["Aberlas"], "France": ["Valmont"]},
  "players": [
    {"name": "P1", "born": "1998-03-01", "registrations": [{"club": "Valmont", "from": "2010-07-01", "to": "2023-06-30"}, {"club": "Northbridge", "from": "2023-07-01"}]},
    {"name": "P2", "born": "1998-03-01", "registrations": [{"club": "Valmont", "from": "2010-07-01", "to": "2023-06-30"}, {"club": "Northbridge", "from": "2023-07-01"}]},
    {"name": "P3", "born": "1998-03-01", "registrations": [{"club": "Valmont", "from": "2010-07-01", "to": "2023-06-30"}, {"club": "Northbridge", "from": "2023-07-01"}]},
    {"name": "P4", "born": "1998-03-01", "registrations": [{"club": "Valmont", "from": "2010-07-01", "to": "2023-06-30"}, {"club": "Northbridge", "from": "2023-07-01"}]},
    {"name": "P5", "born": "1998-03-01", "registrations": [{"club": "Valmont", "from": "2010-07-01", "to": "2023-06-30"}, {"club": "Northbridge", "from": "2023-07-01"}]},
    {"name": "P6", "born": "1998-03-01", "registrations": [{"club": "Valmont", "from": "2010-07-01", "to": "2023-06-30"}, {"club": "Northbridge", "from": "2023-07-01"}]},
    {"name": "P7", "born": "1998-03-01", "registrations": [{"club": "Valmont", "from": "2010-07-01", "to": "2023-06-30"}, {"club": "Northbridge", "from": "2023-07-01"}]},
    {"name": "P8", "born": "1998-03-01", "registrations": [{"club": "Valmont", "from": "2010-07-01", "to": "2023-06-30"}, {"club": "Northbridge", "from": "2023-07-01"}]},
    {"name": "P9", "born": "1998-03-01", "registrations": [{"club": "Valmont", "from": "2010-07-01", "to": "2023-06-30"}, {"club": "Northbridge", "from": "2023-07-01"}]},
    {"name": "P10", "born": "1998-03-01", "registrations": [{"club": "Valmont", "from": "2010-07-01", "to": "2023-06-30"}, {"club": "Northbridge", "from": "2023-07-01"}]},
    {"name": "P11", "born": "1998-03-01", "registrations": [{"club": "Valmont", "from": "2010-07-01", "to": "2023-06-30"}, {"club": "Northbridge", "from": "2023-07-01"}]},
    {"name": "P12", "born": "1998-03-01", "registrations": [{"club": "Valmont", "from": "2010-07-01", "to": "2023-06-30"}, {"club": "Northbridge", "from": "2023-07-01"}]}
  ],
  "competitions": [
    {"name": "Cup", "limits": {"places": 1}, "training": {"associations": ["England"], "from_age": 15, "to_age": 21, "window": "birthdays", "days": 1095, "loans_count_for": "borrower"}, "list": ["P1", "P2", "P3", "P4", "P5", "P6", "P7", "P8", "P9", "P10", "P11", "P12"]}
  ]
}
