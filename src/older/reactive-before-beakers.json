{
  "baths": [
    {
      "name": "A",
      "fabric": 5.0000,
      "volume": 100.000,
      "recipe": [
        {
          "stet_version": 2,
          "name": "Rot",
          "amount": {
            "percent": 2.000000
          }
        },
        {
          "stet_version": 2,
          "name": "Salz",
          "amount": {
            "grams_per_liter": 50.0000
          }
        },
        {
          "stet_version": 2,
          "name": "Soda",
          "amount": {
            "grams_per_liter": 20.0000
          }
        }
      ],
      "ratio": 20.0
    }
  ],
  "stocks": [
    {
      "dye": "Rot",
      "strength": 10.0000,
      "kind": "dye",
      "minutes": 0
    },
    {
      "dye": "Salz",
      "strength": 200.0000,
      "kind": "auxiliary",
      "minutes": 0
    },
    {
      "dye": "Soda",
      "strength": 100.0000,
      "kind": "auxiliary",
      "minutes": 30
    }
  ],
  "pipettes": [
    {
      "name": "P1000",
      "smallest": 0.100,
      "largest": 1.000,
      "step": 0.010,
      "tolerance": 0.0060
    },
    {
      "name": "Glass 10",
      "smallest": 1.000,
      "largest": 10.000,
      "step": 0.100,
      "tolerance": 0.0500
    },
    {
      "name": "Dispenser",
      "smallest": 10.000,
      "largest": 100.000,
      "step": 1.000,
      "tolerance": 0.3000
    }
  ],
  "settings": {
    "allowed_error": 2.00,
    "largest_batch": 250.000,
    "spare": 2.000,
    "auxiliary_error": 5.00
  }
}
