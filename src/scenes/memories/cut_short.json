{"visits": [