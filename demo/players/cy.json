{"name": "Cy", "slots": 8, "inventory": []}
