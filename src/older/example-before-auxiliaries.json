{
  "baths": [
    {
      "name": "Elfenbein",
      "fabric": 5.0000,
      "volume": 100.000,
      "recipe": [
        {
          "dye": "Gelb",
          "percent": 0.004000
        },
        {
          "dye": "Rot",
          "percent": 0.000600
        }
      ]
    },
    {
      "name": "Rosé",
      "fabric": 5.0000,
      "volume": 100.000,
      "recipe": [
        {
          "dye": "Gelb",
          "percent": 0.002000
        },
        {
          "dye": "Rot",
          "percent": 0.035000
        }
      ]
    },
    {
      "name": "Hellgrau",
      "fabric": 5.0000,
      "volume": 100.000,
      "recipe": [
        {
          "dye": "Gelb",
          "percent": 0.012000
        },
        {
          "dye": "Rot",
          "percent": 0.009000
        },
        {
          "dye": "Blau",
          "percent": 0.020000
        }
      ]
    },
    {
      "name": "Lindgrün",
      "fabric": 5.0000,
      "volume": 100.000,
      "recipe": [
        {
          "dye": "Gelb",
          "percent": 0.250000
        },
        {
          "dye": "Blau",
          "percent": 0.015000
        }
      ]
    },
    {
      "name": "Oliv",
      "fabric": 5.0000,
      "volume": 100.000,
      "recipe": [
        {
          "dye": "Gelb",
          "percent": 1.200000
        },
        {
          "dye": "Rot",
          "percent": 0.270000
        },
        {
          "dye": "Blau",
          "percent": 0.655000
        }
      ]
    },
    {
      "name": "Marine",
      "fabric": 5.0000,
      "volume": 100.000,
      "recipe": [
        {
          "dye": "Rot",
          "percent": 0.800000
        },
        {
          "dye": "Blau",
          "percent": 4.500000
        }
      ]
    }
  ],
  "stocks": [
    {
      "dye": "Gelb",
      "strength": 10.0000
    },
    {
      "dye": "Rot",
      "strength": 10.0000
    },
    {
      "dye": "Blau",
      "strength": 20.0000
    }
  ],
  "pipettes": [
    {
      "name": "P1000",
      "smallest": 0.100,
      "largest": 1.000,
      "step": 0.010,
      "tolerance": 0.0060
    },
    {
      "name": "Glass 10",
      "smallest": 1.000,
      "largest": 10.000,
      "step": 0.100,
      "tolerance": 0.0500
    },
    {
      "name": "Dispenser",
      "smallest": 10.000,
      "largest": 100.000,
      "step": 1.000,
      "tolerance": 0.3000
    }
  ],
  "settings": {
    "allowed_error": 2.00,
    "largest_batch": 250.000,
    "spare": 2.000
  }
}
