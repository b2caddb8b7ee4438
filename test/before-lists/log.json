{"entries":[{"number":1,"at":"2027-01-06T11:36:01.934Z","by":"sue","role":"supervisor","request":{"action":"set_area","area":"den","kind":"den"},"decision":{"outcome":"recorded"}},{"number":2,"at":"2027-01-06T11:36:01.946Z","by":"sue","role":"supervisor","request":{"action":"set_area","area":"yard","kind":"yard"},"decision":{"outcome":"recorded"}},{"number":3,"at":"2027-01-06T11:36:01.958Z","by":"sue","role":"supervisor","request":{"action":"set_area","area":"hall","kind":"corridor"},"decision":{"outcome":"recorded"}},{"number":4,"at":"2027-01-06T11:36:01.969Z","by":"sue","role":"supervisor","request":{"action":"set_door","door":"slide","from":"den","to":"yard"},"decision":{"outcome":"recorded"}},{"number":5,"at":"2027-01-06T11:36:01.981Z","by":"sue","role":"supervisor","request":{"action":"set_door","door":"gate","from":"yard","to":"hall"},"decision":{"outcome":"recorded"}},{"number":6,"at":"2027-01-06T11:36:01.993Z","by":"sue","role":"supervisor","request":{"action":"add_animal","animal":"leo","area":"den","dangerous":true},"decision":{"outcome":"recorded"}},{"number":7,"at":"2027-01-06T11:36:02.006Z","by":"ann","role":"keeper","request":{"action":"open_door","door":"slide"},"decision":{"outcome":"granted"}},{"number":8,"at":"2027-01-06T11:36:02.019Z","by":"bo","role":"keeper","request":{"action":"check_in","area":"hall"},"decision":{"outcome":"recorded"}},{"number":9,"at":"2027-01-06T11:36:02.032Z","by":"bo","role":"keeper","request":{"action":"open_door","door":"gate"},"decision":{"outcome":"refused","reason":"unsafe","hazard":{"animal":"leo","animal_area":"den","people":["bo"],"area":"hall"}}}],"last":9}