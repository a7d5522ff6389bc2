⠠⠑⠗⠗⠕⠗⠎

⠇
⠇
⠇
⠇⠀⠀⠀⠀⠀⠀⠀⠀⠀⠀⠀⠀⠀⠏⠉⠉⠉⠉⠉⠹
⠇⠀⠀⠀⠀⠀⠀⠀⠀⠀⠀⠀⠀⠀⠇⠀⠀⠀⠀⠀⠸
⠇⠀⠀⠀⠀⠀⠀⠀⠀⠀⠀⠀⠀⠀⠇⠀⠀⠀⠀⠀⠸
⠇⠀⠀⠏⠉⠉⠉⠉⠉⠹⠀⠀⠀⠀⠇⠀⠀⠀⠀⠀⠸
⠇⠀⠀⠇⠀⠀⠀⠀⠀⠸⠀⠀⠀⠀⠇⠀⠀⠀⠀⠀⠸
⠇⠀⠀⠇⠀⠀⠀⠀⠀⠸⠀⠀⠀⠀⠇⠀⠀⠀⠀⠀⠸
⠧⠤⠤⠧⠤⠤⠤⠤⠤⠼⠤⠤⠤⠤⠧⠤⠤⠤⠤⠤⠼⠤⠤⠤⠤

⠀⠀⠀⠀⠠⠚⠁⠝⠀⠀⠀⠀⠀⠀⠀⠠⠋⠑⠃



⠏⠉⠉⠉⠉⠉⠹
⠇⠀⠀⠀⠀⠀⠸
⠇⠀⠀⠀⠀⠀⠸
⠇⠀⠀⠀⠀⠀⠸⠀⠀⠀⠀⠏⠉⠉⠉⠇
⠇⠀⠀⠀⠀⠀⠸⠀⠀⠀⠀⠇⠀⠀⠀⠇⠏⠉⠉⠉⠇
⠇⠀⠀⠀⠀⠀⠸⠀⠀⠀⠀⠇⠀⠀⠀⠇⠇⠀⠀⠀⠇
⠇⠀⠀⠀⠀⠀⠸⠀⠀⠀⠀⠇⠀⠀⠀⠇⠇⠀⠀⠀⠇
⠇⠀⠀⠀⠀⠀⠸⠀⠀⠀⠀⠇⠀⠀⠀⠇⠇⠀⠀⠀⠇
⠧⠤⠤⠤⠤⠤⠼⠤⠤⠤⠤⠧⠤⠤⠤⠧⠧⠤⠤⠤⠧

⠀⠠⠍⠁⠗⠀⠀⠀⠀⠀⠀⠀⠀⠠⠁⠏⠗
