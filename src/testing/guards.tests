// Changes the include guard of a header that has been printed.
import crc

// Gives a header this guard in place of its own.
pub fn with_guard(header: Str, guard: Str) -> Text {
  lines = header.lines()
  header.replace("{lines[1]}\n{lines[2]}\n", "#ifndef {guard}\n#define {guard}\n")
}

// Gives a header for `arm` that has been edited the guard that it should now have.
pub fn with_fresh_guard(header: Str) -> Text {
  guarded = header.cut_text("_H\n#define ").1?.cut('\n').1 else panic("a header has a guard")
  with_guard(header, "JOINTGEN_arm_{crc.crc32(0, guarded).hex(8).upper_ascii()}_H")
}
