{"number": 1, "games": [[1, {
  "pages": [
    {"town": "belancre", "year": 1884},
    {"town": "fontaube", "year": 1886},
    {"town": "montaubry", "year": 1890},
    {"town": "marisola", "year": 1891},
    {"town": "casteluna", "year": 1892},
    {"town": "zelnograd", "year": 1898},
    {"town": "orlavets", "year": 1914}
  ],
  "links": [
    {"from": {"record": {"household": 0, "paper": "suitcase"}, "role": "elder"},
     "to": {"record": {"household": 0, "paper": {"entry": "first_crossing"}}, "role": "elder"}},
    {"from": {"record": {"household": 0, "paper": {"entry": "first_crossing"}}, "role": "sibling"},
     "to": {"record": {"household": 0, "paper": {"entry": "first_lodging"}}, "role": "sibling"}},
    {"from": {"record": {"household": 0, "paper": {"entry": "first_lodging"}}, "role": "sibling"},
     "to": {"record": {"household": 0, "paper": {"entry": "wedding"}}, "role": "sibling"}},
    {"from": {"record": {"household": 0, "paper": {"entry": "wedding"}}, "role": "spouse"},
     "to": {"record": {"household": 0, "paper": {"entry": "second_crossing"}}, "role": "spouse"}},
    {"from": {"record": {"household": 0, "paper": {"entry": "second_crossing"}}, "role": "spouse"},
     "to": {"record": {"household": 0, "paper": {"entry": "second_lodging"}}, "role": "spouse"}},
    {"from": {"record": {"household": 0, "paper": {"entry": "second_lodging"}}, "role": "child"},
     "to": {"record": {"household": 0, "paper": {"entry": "third_crossing"}}, "role": "child"}},
    {"from": {"record": {"household": 0, "paper": {"entry": "third_crossing"}}, "role": "child"},
     "to": {"record": {"household": 0, "paper": {"entry": "childs_wedding"}}, "role": "child"}},
    {"from": {"record": {"household": 0, "paper": {"entry": "childs_wedding"}}, "role": "child"},
     "to": {"record": {"household": 0, "paper": "letter"}, "role": "child"}}
  ],
  "has_blundered": false,
  "was_helped": true
}]]}
