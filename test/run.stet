// Looks through the sample layout in the built program, and then mends it, there and in an editor.
import io
import ./driver

const sample: Str = embed "../layouts/kestrel-bay.csv"

fn main() {
  driver.play(sample, [
    :press("", "A15 at 14.000 km: TOO LATE by 509 m for Stone train"),
    :press("n", "K27 at 26.350 km: TOO LATE by 77 m for Express"),
    :press("\r", "╵25.5"),
    :press("n", "No gradient from 21.200 km to 21.900 km."),
  ])

  driver.play(sample, [
    :press("", "TOO LATE by 509 m"),
    :press("M<\x1b[D,", "A15 -509 m → -398 m  A13 +607 m → +501 m"),
    :press("\x1b", "TOO LATE by 509 m"),
    :press("Mf\x1b[", "A13 at 12.400 km: clear by 607 m"),
    :press("wMf\rwMf\rq", "2 posts unsaved. Press q again"),
    :press("s", "Saved, with 2 posts moved."),
  ])
  mended = sample.replace("A13, 12400", "A13, 11891").replace("K25, 24700", "K25, 24623")
  if io.read_text("line.csv") != mended { panic("the file doesn't have just those moves") }

  edited = sample.replace("80, 0.3, 10", "80, 0.32, 10").replace("signal, K27, 26350\n", "")
  driver.play(sample, [
    :press("", "TOO LATE by 509 m"),
    :press("Mf\rwmf\r", "2 posts unsaved"),
    :replace_file(edited),
    :press("R", "K27's move to 26.439 km was dropped, because the post has gone from the file."),
    :press("s", "Saved, with 1 post moved."),
  ])
  if io.read_text("line.csv") != edited.replace("A13, 12400", "A13, 11891") {
    panic("the edited file doesn't have just that move")
  }
}
