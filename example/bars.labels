# x y label
0 0 ⠠⠑⠗⠗⠕⠗⠎
12 35 ⠠⠚⠁⠝
34 35 ⠠⠋⠑⠃
56 35 ⠠⠍⠁⠗
81 35 ⠠⠁⠏⠗
