// How the pixel tests get at a screenshot. host/screenshots.py answers this port.
pub data Picture { width: Int, rgb: List<u8> }

pub port Screenshots {
  read(name: Str) -> Picture
}
