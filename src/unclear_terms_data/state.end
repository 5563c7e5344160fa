
949869917 2974 10 2 1832
