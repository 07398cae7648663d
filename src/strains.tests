// For tests that need a strain, without putting jelly through the flow that would give it one.
import ./material { Shear, Strain }

// Any part that's left out is at rest.
pub fn strain_with(
  shear: Shear = Shear {},
  swelling: Int = 0,
  drawn_out: Int = 0,
  is_torn: Bool = false,
) -> Strain {
  Shear { xx, yy, xy, xz, yz } = shear
  Strain.of_numbers([xx, yy, xy, xz, yz, swelling, drawn_out, Int(is_torn)])
}
