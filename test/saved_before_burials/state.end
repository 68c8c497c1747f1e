
2878838672 16789 31 2 5200
