P1
# Five bars. The last two stand too close together.
92 36
00000000000000000000000000000000000000000000000000000000000000000000000000000000000000000000
00000000000000000000000000000000000000000000000000000000000000000000000000000000000000000000
00000000000000000000000000000000000000000000000000000000000000000000000000000000000000000000
00000000000000000000000000000000000000000000000000000000000000000000000000000000000000000000
00000000000000000000000000000000000000000000000000000000000000000000000000000000000000000000
00000000000000000000000000000000000000000000000000000000000000000000000000000000000000000000
10000000000000000000000000000000000000000000000000000000000000000000000000000000000000000000
10000000000000000000000000000000000000000000000000000000000000000000000000000000000000000000
10000000000000000000000000000000000000000000000000000000000000000000000000000000000000000000
10000000000000000000000000000000000000000000000000111111111111110000000000000000000000000000
10000000000000000000000000000000000000000000000000100000000000010000000000000000000000000000
10000000000000000000000000000000000000000000000000100000000000010000000000000000000000000000
10000000000000000000000000000000000000000000000000100000000000010000000000000000000000000000
10000000000000000000000000000000000000000000000000100000000000010000000000000000000000000000
10000000000000000000000000000000000000000000000000100000000000010000000000000000000000000000
10000000000000000000000000001111111111111100000000100000000000010000000000000000000000000000
10000000000000000000000000001000000000000100000000100000000000010000000000000000000000000000
10000000000000000000000000001000000000000100000000100000000000010000000000000000000000000000
10000000000000000000000000001000000000000100000000100000000000010000000011111111100000000000
10000000000000000000000000001000000000000100000000100000000000010000000010000000100000000000
10000000000000000000000000001000000000000100000000100000000000010000000010000000100000000000
10000000000000000000000000001000000000000100000000100000000000010000000010000000101111111110
10000000000000000000000000001000000000000100000000100000000000010000000010000000101000000010
10000000000000000000000000001000000000000100000000100000000000010000000010000000101000000010
10000011111111111111000000001000000000000100000000100000000000010000000010000000101000000010
10000010000000000001000000001000000000000100000000100000000000010000000010000000101000000010
10000010000000000001000000001000000000000100000000100000000000010000000010000000101000000010
10000010000000000001000000001000000000000100000000100000000000010000000010000000101000000010
10000010000000000001000000001000000000000100000000100000000000010000000010000000101000000010
10000010000000000001000000001000000000000100000000100000000000010000000010000000101000000010
10000010000000000001000000001000000000000100000000100000000000010000000010000000101000000010
10000010000000000001000000001000000000000100000000100000000000010000000010000000101000000010
10000010000000000001000000001000000000000100000000100000000000010000000010000000101000000010
10000010000000000001000000001000000000000100000000100000000000010000000010000000101000000010
10000010000000000001000000001000000000000100000000100000000000010000000010000000101000000010
11111111111111111111111111111111111111111111111111111111111111111111111111111111111111111111
