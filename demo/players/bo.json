{"name": "Bo", "slots": 8, "inventory": [{"item": "potion", "count": 2}], "spent": {"potion": 41}}
