// How the pixel tests get at a screenshot. host/screenshots.py answers this port.
//
// Only --scripts lets a test start that helper. So each pixel test is marked browser_only(), which
// lets a plain `stet test` pass, and is run by its own script in test/.
pub data Picture { width: Int, rgb: List<u8> }

pub port Screenshots {
  read(name: Str) -> Picture
}
