
3247327731 6959 20 2 5144
