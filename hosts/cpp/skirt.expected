size 8: all seams match
size 10: all seams match
size 12: all seams match
size 14: all seams match
size 16: all seams match
size 10 with a 16 hip: the side seam joins 603.9 mm to 606.7 mm, and only 2.0 mm is allowed
