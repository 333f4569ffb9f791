{
  "generator": "flexpairs",
  "gallery": [
    "index.html"
  ],
  "scenarios": [
    {
      "name": "tall",
      "target": "wrap",
      "combinations": 15,
      "kept": 1,
      "dropped_between_pixels": 2,
      "dropped_picture_unchanged": 3,
      "dropped_too_large": 4,
      "dropped_disputed": 5
    },
    {
      "name": "wide",
      "target": "text-direction",
      "combinations": 1,
      "kept": 1,
      "dropped_between_pixels": 0,
      "dropped_picture_unchanged": 0,
      "dropped_too_large": 0,
      "dropped_disputed": 0
    }
  ],
  "tests": [
    {
      "name": "tall-1",
      "scenario": "tall",
      "test": "tests/tall-1.html",
      "reference": "tests/tall-1-ref.html",
      "viewport_width": 116,
      "viewport_height": 101
    },
    {
      "name": "wide-1",
      "scenario": "wide",
      "test": "tests/wide-1.html",
      "reference": "tests/wide-1-ref.html",
      "viewport_width": 161,
      "viewport_height": 56
    }
  ],
  "file_list_checksum": "d02d35d2b1ed208f92d587061826cb5be743fa3bdf3a7141d375ee31914b4106"
}
