{"entries":[{"number":1,"at":"2027-01-06T14:40:23.130Z","by":"sue","role":"supervisor","request":{"action":"set_area","area":"den","kind":"den"},"decision":{"outcome":"recorded"}},{"number":2,"at":"2027-01-06T14:40:23.150Z","by":"sue","role":"supervisor","request":{"action":"set_area","area":"yard","kind":"yard"},"decision":{"outcome":"recorded"}},{"number":3,"at":"2027-01-06T14:40:23.169Z","by":"sue","role":"supervisor","request":{"action":"set_area","area":"hall","kind":"corridor"},"decision":{"outcome":"recorded"}},{"number":4,"at":"2027-01-06T14:40:23.189Z","by":"sue","role":"supervisor","request":{"action":"set_door","door":"slide","from":"den","to":"yard"},"decision":{"outcome":"recorded"}},{"number":5,"at":"2027-01-06T14:40:23.205Z","by":"sue","role":"supervisor","request":{"action":"set_door","door":"gate","from":"yard","to":"hall"},"decision":{"outcome":"recorded"}},{"number":6,"at":"2027-01-06T14:40:23.220Z","by":"sue","role":"supervisor","request":{"action":"add_animal","animal":"leo","area":"den","dangerous":true},"decision":{"outcome":"recorded"}},{"number":7,"at":"2027-01-06T14:40:23.235Z","by":"sue","role":"supervisor","request":{"action":"add_animal","animal":"ox","area":"den","dangerous":false},"decision":{"outcome":"recorded"}},{"number":8,"at":"2027-01-06T14:40:23.252Z","by":"ann","role":"keeper","request":{"action":"open_door","door":"slide"},"decision":{"outcome":"granted"}},{"number":9,"at":"2027-01-06T14:40:23.268Z","by":"ann","role":"keeper","request":{"action":"close_door","door":"slide","grant":8},"decision":{"outcome":"recorded"}},{"number":10,"at":"2027-01-06T14:40:23.289Z","by":"ann","role":"keeper","request":{"action":"sight_animals","area":"yard","animals":["ox"]},"decision":{"outcome":"recorded"}},{"number":11,"at":"2027-01-06T14:40:23.307Z","by":"bo","role":"keeper","request":{"action":"check_in","area":"hall"},"decision":{"outcome":"recorded"}},{"number":12,"at":"2027-01-06T14:40:23.326Z","by":"bo","role":"keeper","request":{"action":"open_door","door":"gate"},"decision":{"outcome":"refused","reason":"unsafe","hazard":{"animal":"leo","animal_area":"den","people":["bo"],"area":"hall","unconfirmed":true}}}],"last":12}