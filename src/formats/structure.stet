// Checks that a picture is whole, by the format that its first bytes give. Pixels aren't decoded.
import ./jpeg
import ./png
import ./window { Damage, Window }

fn check(edit file: Window) {
  if file.starts_with(jpeg.signature) { return jpeg.check(edit file) }
  if file.starts_with(png.signature) { return png.check(edit file) }
  fail Damage.unknown_format
}

pub fn find_damage(take file: Window) -> Damage? {
  check(edit file) catch Damage(damage) { return damage }
  none
}
