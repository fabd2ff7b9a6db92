{
  "club": "Northbridge",
  "as_of": "2026-09-01",
  "associations": {"England": ["Northbridge", "Eastham"], "Wales": ["Aberlas"], "France": ["Valmont"]},
  "players": [
    {"name": "Tom Hale", "born": "1998-04-12", "registrations": [{"club": "Northbridge", "from": "2008-07-01"}]},
    {"name": "Nuno Faria", "born": "2001-10-09", "registrations": [{"club": "Valmont", "from": "2016-07-01"}]}
  ],
  "competitions": [
    {"name": "Cup", "limits": {"places": 3}, "training": {"associations": ["England"], "from_age": 15, "to_age": 21, "window": "birthdays", "days": 1095, "loans_count_for": "borrower"}, "list": ["Tom Hale"]}
  ]
}
