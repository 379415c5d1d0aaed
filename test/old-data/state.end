
2622570213 5187 12 2 1178
