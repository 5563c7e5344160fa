
2950166434 2162 10 2 1583
