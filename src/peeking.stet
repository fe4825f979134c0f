// Looks at a file's first bytes, to tell what kind it is without reading it all.
import io

// Returns none unless it's a regular file, since looking into a pipe would use its bytes up.
pub fn open(path: Path) -> io.File? {
  if io.stat(path)?.kind == :file { io.open(path) } else { none }
}

pub fn begins_with(file: io.File, signature: Str) -> Bool {
  file.read_exact(0, signature.size) == signature.bytes
}
