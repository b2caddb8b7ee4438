# Enclosure door interlock

An HTTP service that logs a zoo's door openings and animal moves, and refuses any opening that would
give a dangerous animal a path to a person.
