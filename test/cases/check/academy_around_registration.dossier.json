{
  "club": "Town",
  "as_of": "2026-09-01",
  "associations": {"England": ["Town", "City"], "Portugal": ["Porto"]},
  "players": [
    {"name": "Al", "born": "2000-01-01",
     "registrations": [
       {"club": "Porto", "from": "2017-01-01", "to": "2017-12-31"},
       {"club": "Town", "from": "2022-07-01"}],
     "loans": [{"club": "City", "from": "2017-03-01", "to": "2017-03-31"}],
     "academy": [{"club": "Town", "from": "2016-01-01", "to": "2019-12-30"}]},
    {"name": "Bo", "born": "2000-01-01",
     "registrations": [
       {"club": "Porto", "from": "2017-01-01", "to": "2017-12-31"},
       {"club": "Town", "from": "2022-07-01"}],
     "loans": [{"club": "City", "from": "2017-03-01", "to": "2017-03-31"}],
     "academy": [{"club": "Town", "from": "2016-01-01", "to": "2019-12-29"}]}
  ],
  "competitions": [
    {"name": "League", "limits": {"places": 2, "reserved": 2},
     "training": {"associations": ["England"], "from_age": 15, "to_age": 21, "window": "birthdays", "days": 1095, "loans_count_for": "borrower", "academy_counts": true},
     "list": ["Al", "Bo"]},
    {"name": "Cup", "limits": {"places": 2, "reserved": 2},
     "training": {"associations": ["England"], "from_age": 15, "to_age": 21, "window": "birthdays", "days": 1095, "loans_count_for": "parent", "academy_counts": true},
     "list": ["Al", "Bo"]}
  ]
}
