
530704079 7679 23 2 5770
