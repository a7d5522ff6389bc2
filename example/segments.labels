6 7 ⠠⠋⠕⠉⠥⠎ ⠕⠗⠙⠑⠗
20 7 ⠼⠑
