expect [0, 25, 26, 27, 701, 702].map(index => letter(index)) == ["A", "Z", "AA", "AB", "ZZ", "AAA"]
