// Runs the real main on a simulated machine, for other tests.
import server/scenarios
import ./main

pub const tally = """
  def total(items):
      count = 0
      for item in items:
          count += 1
      return count

  def weight(items):
      count = 0
      for item in items:
          count += item.weight_in_grams
      return count

  """

pub const one_change = """
  def total(items):               def total(items):
      count = 0                 |     count = 1
  """

pub const save =
  "void save(void) \{\n    open_log();\n    write_all(buf, len);\n    close_log();\n}\n"

pub const mask_line = "\treturn fallback_mask(a, b, MASK_READABLE | MASK_WRITABLE | MASK_SHARED);"

// The machine starts with `tally` as t.py, and `one_change` as paste.
pub fn with_tool(scene: fn()) {
  scenarios.run(main.main, autostart: false, files: [("t.py", tally), ("paste", one_change)], scene)
}

pub fn questions_in(sheet_text: Str) -> Text {
  sheet_text.lines().filter(line => not line.starts_with("#")).join(" ")
}
