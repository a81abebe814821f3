// Checks that a picture is whole. Pixels aren't decoded.
import io
import ./boxes
import ./jpeg
import ./png
import ./tiff
import ./window { Damage, HugeNumber, Window }

// What a file's extension says it holds. `plain` is a JPEG, a PNG or a TIFF, whichever its first
// bytes give, and a JPEG or a PNG will do for the others too.
pub type Family = plain | raw_tiff | boxed(boxes.Layout)

fn tiff_layout(edit file: Window) -> tiff.Layout? {
  for layout in tiff.Layout.all {
    if file.starts_with(layout.signature) { return layout }
  }

  none
}

fn check(edit file: Window, family: Family) {
  if file.starts_with(jpeg.signature) { return jpeg.check(edit file) }
  if file.starts_with(png.signature) { return png.check(edit file) }
  match family {
    :plain => {
      layout = tiff_layout(edit file) else fail Damage.unknown_format
      tiff.check(edit file, layout)
    }
    :raw_tiff => {
      layout = tiff_layout(edit file) else fail Damage.malformed
      tiff.check_raw(edit file, layout)
    }
    :boxed(layout) => boxes.check(edit file, layout)
  }
}

pub fn find_damage(take file: Window, family: Family) -> Damage? {
  check(edit file, family) catch failure {
    match failure {
      Damage(damage) => return damage

      // Outside the plain formats, all that lies past a file's end makes it cut short, however far.
      HugeNumber(_) => return if family is :plain { :malformed } else { :cut_short }
      io.Error(e) => fail e
    }
  }

  none
}
