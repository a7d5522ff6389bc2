⠏⠉⠉⠉⠉⠉⠹⠉⠉⠉⠉⠉⠉⠹
⠇⠀⠀⠀⠀⠀⠸⠀⠀⠀⠀⠀⠀⠸
⠇⠀⠅⠁⠀⠀⠸⠀⠀⠼⠑⠀⠀⠸
⠇⠀⠀⠀⠀⠀⠸⠀⠀⠀⠀⠀⠀⠸
⠧⠤⠤⠤⠤⠤⠼⠤⠤⠤⠤⠤⠤⠼
⠠⠅⠑⠽
⠅⠁⠀⠠⠋⠕⠉⠥⠎⠀⠕⠗⠙⠑⠗
