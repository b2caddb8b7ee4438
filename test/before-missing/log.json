{"entries":[{"number":1,"at":"2027-01-07T03:53:58.031Z","by":"sue","role":"supervisor","request":{"action":"set_area","area":"den","kind":"den"},"decision":{"outcome":"recorded"}},{"number":2,"at":"2027-01-07T03:53:58.032Z","by":"sue","role":"supervisor","request":{"action":"set_area","area":"yard","kind":"yard"},"decision":{"outcome":"recorded"}},{"number":3,"at":"2027-01-07T03:53:58.034Z","by":"sue","role":"supervisor","request":{"action":"set_area","area":"hall","kind":"corridor"},"decision":{"outcome":"recorded"}},{"number":4,"at":"2027-01-07T03:53:58.035Z","by":"sue","role":"supervisor","request":{"action":"set_door","door":"slide","from":"den","to":"yard"},"decision":{"outcome":"recorded"}},{"number":5,"at":"2027-01-07T03:53:58.035Z","by":"sue","role":"supervisor","request":{"action":"set_door","door":"gate","from":"yard","to":"hall"},"decision":{"outcome":"recorded"}},{"number":6,"at":"2027-01-07T03:53:58.036Z","by":"sue","role":"supervisor","request":{"action":"set_door","door":"hatch","from":"den","to":"hall"},"decision":{"outcome":"recorded"}},{"number":7,"at":"2027-01-07T03:53:58.037Z","by":"sue","role":"supervisor","request":{"action":"add_animal","animal":"leo","area":"den","dangerous":true},"decision":{"outcome":"recorded"}},{"number":8,"at":"2027-01-07T03:53:58.038Z","by":"ann","role":"keeper","request":{"action":"check_in","area":"yard"},"decision":{"outcome":"recorded"}},{"number":9,"at":"2027-01-07T03:53:58.038Z","by":"bo","role":"keeper","request":{"action":"check_in","area":"hall"},"decision":{"outcome":"recorded"}},{"number":10,"at":"2027-01-07T03:53:58.039Z","by":"bo","role":"keeper","request":{"action":"check_out","area":"hall"},"decision":{"outcome":"recorded"}},{"number":11,"at":"2027-01-07T03:53:58.039Z","by":"bo","role":"keeper","request":{"action":"report_empty","area":"den"},"decision":{"outcome":"recorded"}},{"number":12,"at":"2027-01-07T03:53:58.040Z","by":"sue","role":"supervisor","request":{"action":"check_in","area":"den"},"decision":{"outcome":"alarm","hazard":{"animal":"leo","animal_area":"den","people":["sue"],"area":"den"}}},{"number":13,"at":"2027-01-07T03:53:58.040Z","by":"cat","role":"keeper","request":{"action":"check_in","area":"den"},"decision":{"outcome":"alarm","hazard":{"animal":"leo","animal_area":"den","people":["sue","cat"],"area":"den"}}}],"last":13}