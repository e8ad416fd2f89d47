// The motifs that a scatter chooses among, at the size and the angles that it may give them.
import ./cloth { Cloth, keeps }
import ./motif { Figure, Motif, Percent }
import ./rotation { turn_step }

// One of the scatter's motifs. It has a figure on the cloth for each angle at which it may be
// placed, with the unturned one first, and `count` is how many copies have been placed so far.
pub data Kind { motif: Motif, figures: List<Size>, count: Int = 0 }

// Each of the kind's figures shows its motif, unmirrored, and the first is unturned.
pub spec fn has_its_figures(kind: Kind, figures: [Figure]) -> Bool {
  are_figures_of(kind.figures, kind.motif, figures)
    and not kind.figures.is_empty()
    and is_unturned(figures[kind.figures[0]], kind.motif)
}

spec fn are_figures_of(numbers: [Size], motif: Motif, figures: [Figure]) -> Bool {
  every number in numbers {
    number < figures.size and figures[number].motif == motif and not figures[number].is_mirrored
  }
}

pub spec fn is_unturned(figure: Figure, motif: Motif) -> Bool {
  figure.motif == motif
    and figure.size == motif.size_at(scatter_scale(motif))
    and figure.turn == 0
    and not figure.is_mirrored
}

pub fn add_kind(edit cloth: Cloth, motif: Motif) -> Kind {
  claim keeps(old cloth, cloth) and cloth.pieces == (old cloth).pieces
  claim result.motif == motif and has_its_figures(result, cloth.figures)

  size = motif.size_at(scatter_scale(motif))
  var figures: List<Size> = [cloth.add_figure(Figure(motif, size, 0))]
  if not motif.is_upright {
    for turn in turn_step..360 by turn_step {
      figures.push(cloth.add_figure(Figure(motif, size, turn)))
    }
  }

  Kind { motif, figures }
}

// A scattered motif is as near to its drawn size as its limits allow.
pub fn scatter_scale(motif: Motif) -> Percent { motif.nearest_scale(100) }

pub fn longest_side(motif: Motif) -> Int {
  size = motif.size_at(scatter_scale(motif))
  max(size.width, size.height)
}
