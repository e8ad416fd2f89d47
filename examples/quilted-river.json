{
  "name": "Quilted river",
  "threads": {
    "madder": {"color": "#b3261e"},
    "indigo": {"color": "#24357a"},
    "turmeric": {"color": "#d9970b"},
    "cream": {"color": "#d8c49a"}
  },
  "borders": [
    {"width": 28, "motif": "temple", "gap": {"min": 0, "max": 0}, "corner": "flower", "rail": "indigo"}
  ],
  "center": {"motif": "flower", "share": 35},
  "scatter": {"motifs": ["fish", "star"], "spacing": 40},
  "ground": {"thread": "cream", "spacing": 6, "direction": "down", "gap": 3, "stitch": 8, "stitches_per_hour": 900},
  "motifs": {
    "temple": {
      "scale": {"min": 80, "max": 120},
      "stretch": {"min": 85, "max": 115},
      "lines": {
        "madder": "M0 20 L12 0 L24 20",
        "turmeric": "M6 20 L12 10 L18 20"
      }
    },
    "fish": {
      "scale": {"min": 80, "max": 120},
      "lines": {
        "indigo": "M0 15 C14 -5 38 -5 52 15 L66 28 Q61 15 66 2 L52 15 C38 35 14 35 0 15 M17 3 Q23 15 17 27",
        "madder": "M8.2 13 a1.8 1.8 0 0 1 3.6 0 a1.8 1.8 0 0 1 -3.6 0 M26 7 q6 4 0 8 q6 4 0 8 M35 9 q5 3 0 6 q5 3 0 6"
      }
    },
    "flower": {
      "scale": {"min": 40, "max": 1000},
      "lines": {
        "madder": "M5 0 C11.8 7 17 5.6 20 0 C17 -5.6 11.8 -7 5 0 M2.5 4.3 C-0.2 13.7 3.7 17.5 10 17.3 C13.3 11.9 11.9 6.7 2.5 4.3 M-2.5 4.3 C-11.9 6.7 -13.3 11.9 -10 17.3 C-3.7 17.5 0.2 13.7 -2.5 4.3 M-5 0 C-11.8 -7 -17 -5.6 -20 0 C-17 5.6 -11.8 7 -5 0 M-2.5 -4.3 C0.2 -13.7 -3.7 -17.5 -10 -17.3 C-13.3 -11.9 -11.9 -6.7 -2.5 -4.3 M2.5 -4.3 C11.9 -6.7 13.3 -11.9 10 -17.3 C3.7 -17.5 -0.2 -13.7 2.5 -4.3",
        "turmeric": "M-4 0 a4 4 0 0 1 8 0 a4 4 0 0 1 -8 0"
      }
    },
    "star": {
      "lines": {
        "turmeric": "M12 0 L15 9 L24 12 L15 15 L12 24 L9 15 L0 12 L9 9 Z"
      }
    }
  }
}
