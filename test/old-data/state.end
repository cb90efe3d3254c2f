
1617910456 6436 21 2 3345
