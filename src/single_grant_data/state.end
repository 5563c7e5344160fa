
3709617502 1904 7 2 1583
