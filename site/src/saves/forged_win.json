{"number": 1, "games": [[1, {
  "pages": [],
  "links": [
    {"from": {"record": {"household": 7, "paper": "suitcase"}, "role": "elder"},
     "to": {"record": {"household": 0, "paper": "letter"}, "role": "child"}}
  ],
  "has_blundered": false,
  "was_helped": false
}]]}
