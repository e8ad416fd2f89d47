"""The papers, and a design that several scripts share."""

# From ISO 216 and ANSI Y14.1.
PAPERS = {
    "a4": (210, 297),
    "a3": (297, 420),
    "a2": (420, 594),
    "a1": (594, 841),
    "a0": (841, 1189),
    "letter": (8.5 * 25.4, 11 * 25.4),
    "tabloid": (11 * 25.4, 17 * 25.4),
}
INKS = {(1, 0, 0): "red", (0, 0, 1): "blue"}
BLACK = (0, 0, 0)
GRAY = (0.5, 0.5, 0.5)
DESIGN = {
    "name": "Rings (and leaves)",
    "threads": {"red": {"color": "#ff0000"}, "blue": {"color": "#0000ff"}},
    "motifs": {
        "leaf": {
            "lines": {"blue": "M0 8 Q15 -8 30 8 Q15 24 0 8"},
            "stretch": {"min": 80, "max": 120},
        },
        "ring": {
            "lines": {"red": "M0 9 a9 9 0 0 1 18 0 a9 9 0 0 1 -18 0"},
            "scale": {"min": 100, "max": 1000},
        },
        "hut": {"lines": {"red": "M0 10 L7 0 L20 10 V24 H3"}, "upright": True},
    },
    "margin": 12.3,
    "borders": [
        {"width": 31, "motif": "leaf", "gap": {"min": 0, "max": 0}, "corner": "ring", "rail": "red"}
    ],
    "center": {"motif": "ring", "share": 50},
    "corners": {"motif": "hut", "share": 5},
    "scatter": {"motifs": ["leaf", "ring"], "spacing": 20},
}
