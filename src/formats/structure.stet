// Checks that a picture is whole, by the format that its first bytes give. Pixels aren't decoded.
import ./jpeg
import ./png
import ./tiff
import ./window { Damage, Window }

fn check(edit file: Window) {
  if file.starts_with(jpeg.signature) { return jpeg.check(edit file) }
  if file.starts_with(png.signature) { return png.check(edit file) }
  for layout in tiff.Layout.all {
    if file.starts_with(layout.signature) { return tiff.check(edit file, layout) }
  }

  fail Damage.unknown_format
}

pub fn find_damage(take file: Window) -> Damage? {
  check(edit file) catch Damage(damage) { return damage }
  none
}
