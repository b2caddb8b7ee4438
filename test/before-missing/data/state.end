
1112107604 7928 23 2 5941
