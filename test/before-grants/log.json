{"entries":[{"number":1,"at":"2027-01-06T07:17:14.488Z","by":"sue","role":"supervisor","request":{"action":"set_area","area":"den","kind":"den"},"decision":{"outcome":"recorded"}},{"number":2,"at":"2027-01-06T07:17:14.498Z","by":"sue","role":"supervisor","request":{"action":"set_area","area":"yard","kind":"yard"},"decision":{"outcome":"recorded"}},{"number":3,"at":"2027-01-06T07:17:14.507Z","by":"sue","role":"supervisor","request":{"action":"set_area","area":"hall","kind":"corridor"},"decision":{"outcome":"recorded"}},{"number":4,"at":"2027-01-06T07:17:14.521Z","by":"sue","role":"supervisor","request":{"action":"set_door","door":"slide","from":"den","to":"yard"},"decision":{"outcome":"recorded"}},{"number":5,"at":"2027-01-06T07:17:14.532Z","by":"sue","role":"supervisor","request":{"action":"set_door","door":"gate","from":"yard","to":"hall"},"decision":{"outcome":"recorded"}},{"number":6,"at":"2027-01-06T07:17:14.544Z","by":"sue","role":"supervisor","request":{"action":"add_animal","animal":"leo","area":"den","dangerous":true},"decision":{"outcome":"recorded"}},{"number":7,"at":"2027-01-06T07:17:14.556Z","by":"ann","role":"keeper","request":{"action":"open_door","door":"gate"},"decision":{"outcome":"granted"}},{"number":8,"at":"2027-01-06T07:17:14.567Z","by":"ann","role":"keeper","request":{"action":"close_door","door":"gate"},"decision":{"outcome":"recorded"}},{"number":9,"at":"2027-01-06T07:17:14.579Z","by":"ann","role":"keeper","request":{"action":"open_door","door":"gate"},"decision":{"outcome":"granted"}}],"last":9}