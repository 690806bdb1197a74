{
  "rigs": {
    "53-foot van": {
      "tractor": { "steer_lb": 10400, "drive_lb": 8200, "wheelbase_in": 230, "fifth_wheel_in": 12 },
      "trailer": {
        "length_in": 636, "kingpin_in": 36, "body_lb": 10500, "body_center_in": 310,
        "slider": { "weight_lb": 3500, "first_hole_in": 420, "spacing_in": 6, "holes": 15 }
      }
    }
  },
  "limits": {
    "highway": { "steer_lb": 12000, "drive_lb": 34000, "trailer_lb": 34000, "gross_lb": 80000 },
    "short span": { "steer_lb": 12000, "drive_lb": 34000, "trailer_lb": 34000, "span_in": 456 }
  },
  "exercises": [
    {
      "name": "1. Centered coils", "rig": "53-foot van", "limits": "highway", "hole": 11,
      "pallets": [
        { "weight_lb": 20000, "center_in": 218 },
        { "weight_lb": 20000, "center_in": 418 }
      ],
      "printed": { "steer_lb": 11496, "drive_lb": 28110, "trailer_lb": 32994, "legal": true }
    },
    {
      "name": "2. Paper in the nose", "rig": "53-foot van", "limits": "highway", "hole": 11,
      "pallets": [
        { "weight_lb": 15000, "center_in": 96 },
        { "weight_lb": 15000, "center_in": 240 },
        { "weight_lb": 10000, "center_in": 400 }
      ],
      "printed": { "drive_lb": 28110, "gross_lb": 72600, "legal": true }
    },
    {
      "name": "3. Machinery at the doors", "rig": "53-foot van", "limits": "short span", "hole": 3,
      "pallets": [
        { "weight_lb": 12000, "center_in": 120, "length_in": 96 },
        { "weight_lb": 24000, "center_in": 500, "length_in": 120 }
      ],
      "printed": { "workable_holes": [], "legal": false }
    }
  ]
}
