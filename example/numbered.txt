⠏⠉⠉⠉⠉⠉⠹⠉⠉⠉⠉⠉⠉⠹
⠇⠀⠀⠀⠀⠀⠸⠀⠀⠀⠀⠀⠀⠸
⠇⠀⠅⠁⠀⠀⠸⠀⠀⠼⠑⠀⠀⠸
⠇⠀⠀⠀⠀⠀⠸⠀⠀⠀⠀⠀⠀⠸
⠧⠤⠤⠤⠤⠤⠼⠤⠤⠤⠤⠤⠤⠼

⠀⠀⠀⠀⠀⠀⠀⠀⠀⠀⠀⠀⠀⠀⠼⠁
⠠⠅⠑⠽
⠅⠁⠀⠠⠋⠕⠉⠥⠎⠀⠕⠗⠙⠑⠗




⠀⠀⠀⠀⠀⠀⠀⠀⠀⠀⠀⠀⠀⠀⠼⠃
