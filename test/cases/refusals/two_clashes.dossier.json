{
  "club": "Town",
  "as_of": "2026-09-01",
  "associations": {"England": ["Town", "City"], "Portugal": ["Porto"]},
  "players": [
    {"name": "Al", "born": "2000-01-01",
     "registrations": [
       {"club": "Town", "from": "2022-06-30"},
       {"club": "City", "from": "2018-07-01", "to": "2022-06-30"},
       {"club": "Porto", "from": "2014-07-01", "to": "2018-07-01"}]}
  ],
  "competitions": [
    {"name": "Cup", "limits": {"places": 2},
     "training": {"associations": ["England"], "from_age": 15, "to_age": 21, "window": "birthdays", "days": 1095, "loans_count_for": "borrower"},
     "list": ["Al"]}
  ]
}
