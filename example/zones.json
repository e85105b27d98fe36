{
  "unit": "mg/dL",
  "zones": [
    {
      "name": "A",
      "meaning": "Within 15 mg/dL or 15%",
      "polygons": [
        [[0, 0], [15, 0], [100, 85], [600, 510], [600, 600], [521.7, 600], [500, 575], [100, 115], [0, 15]]
      ]
    },
    {
      "name": "B",
      "meaning": "Small error",
      "polygons": [
        [[0, 15], [100, 115], [500, 575], [521.7, 600], [400, 600], [70, 110], [0, 45]],
        [[15, 0], [100, 85], [600, 510], [600, 400], [170, 115], [50, 25], [50, 0]]
      ]
    },
    {
      "name": "C",
      "meaning": "Moderate error",
      "polygons": [
        [[0, 45], [70, 110], [400, 600], [230, 600], [50, 125], [0, 80]],
        [[50, 0], [50, 25], [170, 115], [600, 400], [600, 230], [260, 110], [120, 30], [120, 0]]
      ]
    },
    {
      "name": "D",
      "meaning": "Large error",
      "polygons": [
        [[0, 80], [50, 125], [230, 600], [70, 600], [35, 170], [0, 160]],
        [[120, 0], [120, 30], [260, 110], [600, 230], [600, 110], [260, 35], [260, 0]]
      ]
    },
    {
      "name": "E",
      "meaning": "Gross error",
      "polygons": [
        [[0, 160], [35, 170], [70, 600], [0, 600]],
        [[260, 0], [260, 35], [600, 110], [600, 0]]
      ]
    }
  ]
}
