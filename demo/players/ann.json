{"name": "Ann", "slots": 2, "inventory": [{"item": "potion", "count": 15}, {"item": "sword", "count": 1}]}
