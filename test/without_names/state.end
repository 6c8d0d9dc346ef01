
443060158 44243 81 2 5023
