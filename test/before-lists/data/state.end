
1744753080 6810 20 2 5364
