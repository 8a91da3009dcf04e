
1998937176 5282 20 2 2997
