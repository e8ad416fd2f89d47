// Why a design can't be made at this size. Any step of the layout may fail with one.
import ./geometry { in_mm }

pub data Misfit { message: Text }

pub fn too_fine(repeat: Str, least: Int) -> Misfit {
  Misfit {
    message: "{repeat} come to under {in_mm(least)} mm, which is too fine to trace. "
      + "Are the design's lengths in millimeters?",
  }
}
