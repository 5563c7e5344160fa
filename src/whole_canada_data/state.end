
2143026980 3235 12 2 1814
