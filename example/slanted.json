{"aisle_lengths": [20, 25], "spacing": 3, "depot": 0}
