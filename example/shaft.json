{
  "cams": [
    {
      "name": "Carry",
      "base": 20.000,
      "roller": 8.000,
      "phase": 0,
      "clearance": 0.100,
      "points": [
        {
          "angle": 0,
          "point": {
            "measured": 20.000
          }
        },
        {
          "angle": 15,
          "point": {
            "measured": 20.000
          }
        },
        {
          "angle": 30,
          "point": {
            "measured": 20.000
          }
        },
        {
          "angle": 45,
          "point": {
            "measured": 20.350
          }
        },
        {
          "angle": 55,
          "point": {
            "measured": 21.300
          }
        },
        {
          "angle": 65,
          "point": {
            "measured": 22.800
          }
        },
        {
          "angle": 75,
          "point": {
            "measured": 24.400
          }
        },
        {
          "angle": 110,
          "point": {
            "lift": 7.000
          }
        },
        {
          "angle": 150,
          "point": {
            "lift": 7.000
          }
        },
        {
          "angle": 165,
          "point": {
            "lift": 4.000
          }
        },
        {
          "angle": 180,
          "point": {
            "lift": 7.000
          }
        },
        {
          "angle": 200,
          "point": {
            "lift": 7.000
          }
        },
        {
          "angle": 230,
          "point": {
            "measured": 24.100
          }
        },
        {
          "angle": 240,
          "point": {
            "measured": 22.400
          }
        },
        {
          "angle": 250,
          "point": {
            "measured": 21.000
          }
        },
        {
          "angle": 260,
          "point": {
            "measured": 20.250
          }
        },
        {
          "angle": 275,
          "point": {
            "measured": 20.000
          }
        },
        {
          "angle": 300,
          "point": {
            "measured": 20.000
          }
        },
        {
          "angle": 330,
          "point": {
            "measured": 20.000
          }
        }
      ]
    },
    {
      "name": "Lock",
      "base": 16.000,
      "roller": 6.000,
      "phase": 240,
      "clearance": 0.100,
      "points": [
        {
          "angle": 0,
          "point": {
            "measured": 16.000
          }
        },
        {
          "angle": 15,
          "point": {
            "measured": 16.800
          }
        },
        {
          "angle": 30,
          "point": {
            "measured": 18.700
          }
        },
        {
          "angle": 45,
          "point": {
            "measured": 19.500
          }
        },
        {
          "angle": 100,
          "point": {
            "measured": 19.500
          }
        },
        {
          "angle": 115,
          "point": {
            "measured": 18.700
          }
        },
        {
          "angle": 130,
          "point": {
            "measured": 16.800
          }
        },
        {
          "angle": 145,
          "point": {
            "measured": 16.000
          }
        },
        {
          "angle": 250,
          "point": {
            "measured": 16.000
          }
        }
      ]
    },
    {
      "name": "Hammer",
      "base": 16.000,
      "roller": 6.000,
      "phase": 0,
      "clearance": 0.100,
      "points": [
        {
          "angle": 100,
          "point": {
            "lift": 0.000
          }
        },
        {
          "angle": 130,
          "point": {
            "lift": 3.000
          }
        },
        {
          "angle": 160,
          "point": {
            "lift": 0.000
          }
        }
      ]
    }
  ],
  "rules": [
    {
      "first": "Carry",
      "second": "Hammer",
      "rule": "second_within_first"
    }
  ]
}
