{
  "name": "Lotus pond",
  "threads": {
    "madder": {"color": "#b3261e"},
    "indigo": {"color": "#24357a"},
    "turmeric": {"color": "#d9970b"},
    "leaf": {"color": "#2f7a3d"}
  },
  "borders": [
    {"width": 28, "motif": "temple", "gap": {"min": 0, "max": 0}, "corner": "flower", "rail": "indigo"},
    {"width": 56, "motif": "vine", "gap": {"min": 0, "max": 0}, "corner": "flower", "rail": "indigo"},
    {"width": 44, "motif": "fish", "gap": {"min": 6, "max": 22}, "corner": "flower", "rail": "madder"}
  ],
  "center": {"motif": "lotus", "share": 55},
  "corners": {"motif": "kalka", "share": 22},
  "scatter": {"motifs": ["bird", "tree", "flower", "star"], "spacing": 24},
  "motifs": {
    "lotus": {
      "scale": {"min": 40, "max": 250},
      "lines": {
        "madder": "M22 0 C51.7 27 74.8 21.6 88 0 C74.8 -21.6 51.7 -27 22 0 M15.6 15.6 C17.5 55.6 37.6 68.2 62.2 62.2 C68.2 37.6 55.6 17.5 15.6 15.6 M0 22 C-27 51.7 -21.6 74.8 0 88 C21.6 74.8 27 51.7 0 22 M-15.6 15.6 C-55.6 17.5 -68.2 37.6 -62.2 62.2 C-37.6 68.2 -17.5 55.6 -15.6 15.6 M-22 0 C-51.7 -27 -74.8 -21.6 -88 0 C-74.8 21.6 -51.7 27 -22 0 M-15.6 -15.6 C-17.5 -55.6 -37.6 -68.2 -62.2 -62.2 C-68.2 -37.6 -55.6 -17.5 -15.6 -15.6 M0 -22 C27 -51.7 21.6 -74.8 0 -88 C-21.6 -74.8 -27 -51.7 0 -22 M15.6 -15.6 C55.6 -17.5 68.2 -37.6 62.2 -62.2 C37.6 -68.2 17.5 -55.6 15.6 -15.6 M104 -20.7 C136.3 -27.1 132.3 -5.2 150 0 C132.3 5.2 136.3 27.1 104 20.7 C136.3 27.1 124.2 45.8 138.6 57.4 C120.2 55.4 115.6 77.2 88.1 58.9 C115.6 77.2 97.2 89.9 106.1 106.1 C89.9 97.2 77.2 115.6 58.9 88.1 C77.2 115.6 55.4 120.2 57.4 138.6 C45.8 124.2 27.1 136.3 20.7 104 C27.1 136.3 5.2 132.3 0 150 C-5.2 132.3 -27.1 136.3 -20.7 104 C-27.1 136.3 -45.8 124.2 -57.4 138.6 C-55.4 120.2 -77.2 115.6 -58.9 88.1 C-77.2 115.6 -89.9 97.2 -106.1 106.1 C-97.2 89.9 -115.6 77.2 -88.1 58.9 C-115.6 77.2 -120.2 55.4 -138.6 57.4 C-124.2 45.8 -136.3 27.1 -104 20.7 C-136.3 27.1 -132.3 5.2 -150 0 C-132.3 -5.2 -136.3 -27.1 -104 -20.7 C-136.3 -27.1 -124.2 -45.8 -138.6 -57.4 C-120.2 -55.4 -115.6 -77.2 -88.1 -58.9 C-115.6 -77.2 -97.2 -89.9 -106.1 -106.1 C-89.9 -97.2 -77.2 -115.6 -58.9 -88.1 C-77.2 -115.6 -55.4 -120.2 -57.4 -138.6 C-45.8 -124.2 -27.1 -136.3 -20.7 -104 C-27.1 -136.3 -5.2 -132.3 0 -150 C5.2 -132.3 27.1 -136.3 20.7 -104 C27.1 -136.3 45.8 -124.2 57.4 -138.6 C55.4 -120.2 77.2 -115.6 58.9 -88.1 C77.2 -115.6 89.9 -97.2 106.1 -106.1 C97.2 -89.9 115.6 -77.2 88.1 -58.9 C115.6 -77.2 120.2 -55.4 138.6 -57.4 C124.2 -45.8 136.3 -27.1 104 -20.7",
        "indigo": "M-18 0 a18 18 0 0 1 36 0 a18 18 0 0 1 -36 0 M-93 0 a93 93 0 0 1 186 0 a93 93 0 0 1 -186 0 M-106 0 a106 106 0 0 1 212 0 a106 106 0 0 1 -212 0",
        "turmeric": "M-9 0 a9 9 0 0 1 18 0 a9 9 0 0 1 -18 0 M38 0 C55.1 11 68.4 8.8 76 0 C68.4 -8.8 55.1 -11 38 0 M26.9 26.9 C31.2 46.7 42.1 54.6 53.7 53.7 C54.6 42.1 46.7 31.2 26.9 26.9 M0 38 C-11 55.1 -8.8 68.4 0 76 C8.8 68.4 11 55.1 0 38 M-26.9 26.9 C-46.7 31.2 -54.6 42.1 -53.7 53.7 C-42.1 54.6 -31.2 46.7 -26.9 26.9 M-38 0 C-55.1 -11 -68.4 -8.8 -76 0 C-68.4 8.8 -55.1 11 -38 0 M-26.9 -26.9 C-31.2 -46.7 -42.1 -54.6 -53.7 -53.7 C-54.6 -42.1 -46.7 -31.2 -26.9 -26.9 M0 -38 C11 -55.1 8.8 -68.4 0 -76 C-8.8 -68.4 -11 -55.1 0 -38 M26.9 -26.9 C46.7 -31.2 54.6 -42.1 53.7 -53.7 C42.1 -54.6 31.2 -46.7 26.9 -26.9 M-99.5 0 a99.5 99.5 0 0 1 199 0 a99.5 99.5 0 0 1 -199 0",
        "leaf": "M61 25.3 C68.3 35.9 76.6 37.8 83.1 34.4 C80.9 27.4 73.6 22.9 61 25.3 M25.3 61 C22.9 73.6 27.4 80.9 34.4 83.1 C37.8 76.6 35.9 68.3 25.3 61 M-25.3 61 C-35.9 68.3 -37.8 76.6 -34.4 83.1 C-27.4 80.9 -22.9 73.6 -25.3 61 M-61 25.3 C-73.6 22.9 -80.9 27.4 -83.1 34.4 C-76.6 37.8 -68.3 35.9 -61 25.3 M-61 -25.3 C-68.3 -35.9 -76.6 -37.8 -83.1 -34.4 C-80.9 -27.4 -73.6 -22.9 -61 -25.3 M-25.3 -61 C-22.9 -73.6 -27.4 -80.9 -34.4 -83.1 C-37.8 -76.6 -35.9 -68.3 -25.3 -61 M25.3 -61 C35.9 -68.3 37.8 -76.6 34.4 -83.1 C27.4 -80.9 22.9 -73.6 25.3 -61 M61 -25.3 C73.6 -22.9 80.9 -27.4 83.1 -34.4 C76.6 -37.8 68.3 -35.9 61 -25.3 M110 0 C120.8 8 129.2 6.4 134 0 C129.2 -6.4 120.8 -8 110 0 M101.6 42.1 C108.5 53.6 116.9 55.4 123.8 51.3 C121.8 43.5 114.7 38.8 101.6 42.1 M77.8 77.8 C79.8 91.1 86.8 95.9 94.8 94.8 C95.9 86.8 91.1 79.8 77.8 77.8 M42.1 101.6 C38.8 114.7 43.5 121.8 51.3 123.8 C55.4 116.9 53.6 108.5 42.1 101.6 M0 110 C-8 120.8 -6.4 129.2 0 134 C6.4 129.2 8 120.8 0 110 M-42.1 101.6 C-53.6 108.5 -55.4 116.9 -51.3 123.8 C-43.5 121.8 -38.8 114.7 -42.1 101.6 M-77.8 77.8 C-91.1 79.8 -95.9 86.8 -94.8 94.8 C-86.8 95.9 -79.8 91.1 -77.8 77.8 M-101.6 42.1 C-114.7 38.8 -121.8 43.5 -123.8 51.3 C-116.9 55.4 -108.5 53.6 -101.6 42.1 M-110 0 C-120.8 -8 -129.2 -6.4 -134 0 C-129.2 6.4 -120.8 8 -110 0 M-101.6 -42.1 C-108.5 -53.6 -116.9 -55.4 -123.8 -51.3 C-121.8 -43.5 -114.7 -38.8 -101.6 -42.1 M-77.8 -77.8 C-79.8 -91.1 -86.8 -95.9 -94.8 -94.8 C-95.9 -86.8 -91.1 -79.8 -77.8 -77.8 M-42.1 -101.6 C-38.8 -114.7 -43.5 -121.8 -51.3 -123.8 C-55.4 -116.9 -53.6 -108.5 -42.1 -101.6 M0 -110 C8 -120.8 6.4 -129.2 0 -134 C-6.4 -129.2 -8 -120.8 0 -110 M42.1 -101.6 C53.6 -108.5 55.4 -116.9 51.3 -123.8 C43.5 -121.8 38.8 -114.7 42.1 -101.6 M77.8 -77.8 C91.1 -79.8 95.9 -86.8 94.8 -94.8 C86.8 -95.9 79.8 -91.1 77.8 -77.8 M101.6 -42.1 C114.7 -38.8 121.8 -43.5 123.8 -51.3 C116.9 -55.4 108.5 -53.6 101.6 -42.1"
      }
    },
    "kalka": {
      "scale": {"min": 50, "max": 250},
      "lines": {
        "indigo": "M8 8 C30 -8 80 0 98 42 C110 72 104 104 82 112 C66 117 56 104 62 94 C66 88 76 90 76 97 C84 90 78 76 60 76 C14 78 -14 34 8 8",
        "madder": "M16 16 C34 4 74 10 89 46 C95 61 96 76 91 88 C88 74 76 66 60 66 C22 67 0 36 16 16 M27 37 a15 15 0 0 1 30 0 a15 15 0 0 1 -30 0",
        "turmeric": "M35 37 a7 7 0 0 1 14 0 a7 7 0 0 1 -14 0 M69 50 a4 4 0 0 1 8 0 a4 4 0 0 1 -8 0"
      }
    },
    "vine": {
      "scale": {"min": 80, "max": 130},
      "stretch": {"min": 85, "max": 115},
      "lines": {
        "leaf": "M0 20 C10 0 30 0 40 20 S70 40 80 20",
        "madder": "M20 12 C8 22 12 32 20 40 C28 32 32 22 20 12 M60 28 C48 18 52 8 60 0 C68 8 72 18 60 28"
      }
    },
    "temple": {
      "scale": {"min": 80, "max": 120},
      "stretch": {"min": 85, "max": 115},
      "lines": {
        "madder": "M0 20 L12 0 L24 20",
        "turmeric": "M6 20 L12 10 L18 20"
      }
    },
    "fish": {
      "scale": {"min": 80, "max": 120},
      "lines": {
        "indigo": "M0 15 C14 -5 38 -5 52 15 L66 28 Q61 15 66 2 L52 15 C38 35 14 35 0 15 M17 3 Q23 15 17 27",
        "madder": "M8.2 13 a1.8 1.8 0 0 1 3.6 0 a1.8 1.8 0 0 1 -3.6 0 M26 7 q6 4 0 8 q6 4 0 8 M35 9 q5 3 0 6 q5 3 0 6"
      }
    },
    "flower": {
      "scale": {"min": 40, "max": 130},
      "lines": {
        "madder": "M5 0 C11.8 7 17 5.6 20 0 C17 -5.6 11.8 -7 5 0 M2.5 4.3 C-0.2 13.7 3.7 17.5 10 17.3 C13.3 11.9 11.9 6.7 2.5 4.3 M-2.5 4.3 C-11.9 6.7 -13.3 11.9 -10 17.3 C-3.7 17.5 0.2 13.7 -2.5 4.3 M-5 0 C-11.8 -7 -17 -5.6 -20 0 C-17 5.6 -11.8 7 -5 0 M-2.5 -4.3 C0.2 -13.7 -3.7 -17.5 -10 -17.3 C-13.3 -11.9 -11.9 -6.7 -2.5 -4.3 M2.5 -4.3 C11.9 -6.7 13.3 -11.9 10 -17.3 C3.7 -17.5 -0.2 -13.7 2.5 -4.3",
        "turmeric": "M-4 0 a4 4 0 0 1 8 0 a4 4 0 0 1 -8 0"
      }
    },
    "tree": {
      "upright": true,
      "lines": {
        "leaf": "M20 52 V16 C12 10 16 4 20 0 C24 4 28 10 20 16 M20 30 C10 30 4 24 3 15 C12 15 18 20 20 30 C22 20 28 15 37 15 C36 24 30 30 20 30 M20 45 C10 46 2 42 0 33 C9 32 17 36 20 45 C23 36 31 32 40 33 C38 42 30 46 20 45",
        "madder": "M10 56 Q20 48 30 56"
      }
    },
    "bird": {
      "upright": true,
      "lines": {
        "indigo": "M0 9 L6 6 C8 -2 19 -2 19 9 C20 16 34 14 48 6 C44 24 34 32 22 32 C10 32 6 22 6 12 Z M20 32 v8 h-4 M26 32 v8 h-4",
        "madder": "M16 19 Q26 30 36 19 M10.8 7 a1.2 1.2 0 0 1 2.4 0 a1.2 1.2 0 0 1 -2.4 0"
      }
    },
    "star": {
      "lines": {
        "turmeric": "M12 0 L15 9 L24 12 L15 15 L12 24 L9 15 L0 12 L9 9 Z"
      }
    }
  }
}
