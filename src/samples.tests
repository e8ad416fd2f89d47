// Designs that several tests share. Their lines are straight, so that they can be measured by hand.
import ./design { Design }

const shared_members = `
  "name": "Sampler", "margin": 10, "clearance": 5,
  "threads": {"red": {"color": "#b22222"}, "blue": {"color": "#1f3a93"}},
  "motifs": {
    "tile": {"lines": {"red": "M0 0 h20 v20 h-20 z"}},
    "flag": {"lines": {"red": "M0 20 v-20", "blue": "M0 0 h30 v10"},
      "scale": {"min": 50, "max": 400}, "stretch": {"min": 80, "max": 125}},
    "tree": {"lines": {"blue": "M10 40 v-40 l10 10 h-20"}, "upright": true,
      "scale": {"min": 50, "max": 150}, "stretch": {"min": 90, "max": 110}},
    "gem": {"lines": {"blue": "M0 20 l20 -20 l20 20 l-20 20 z"}, "scale": {"min": 25, "max": 1000}}
  }
  `

// Returns a design file that has these members as well as the shared ones.
pub fn design_file(members: Str) -> Text { "\{{shared_members}, {members}}" }

pub fn sample(members: Str) -> Design { design.parse(design_file(members)) }
