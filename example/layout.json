{"aisle_lengths": [20, 20, 20, 20], "spacing": 3, "depot": 1.5}
