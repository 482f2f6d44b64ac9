{
  "pipe": { "circumference": 1916, "wall": 19.1 },
  "spacing": {
    "around": { "fixed": 5, "percent": 100, "of": "smaller" },
    "through": { "percent": 100, "of": "mean" }
  },
  "acceptance": {
    "limits": [
      { "height": 2, "length": 150 },
      { "height": 4, "length": 75 },
      { "height": 6, "length": 25 }
    ],
    "surface": {
      "ligament": 1.5,
      "limits": [
        { "height": 2, "length": 50 },
        { "height": 3, "length": 25 }
      ]
    }
  },
  "repair": { "margin": 25, "min_length": 100, "join_within": 100 }
}
