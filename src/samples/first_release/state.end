
4207208220 18054 31 2 5599
