// Lines that look like a keyword's, and are steps.
import ../keywords { Role }
import ../samples { keywords_in }
import ./languages { blocks_in, forms_in, keyword_files, line_in }
import ./reading { outcome, read_as }
import ./thens { Sequel }

test "a step may begin like a keyword" {
  expect read_as("switch on the light\nrepeat the word\n\\for luck, stir:")
    == "switch on the light;repeat the word;for luck, stir:"
  expect read_as("default value = 0\nif x\n\\else b") == "default value = 0;x?[|];else b"
  expect read_as("while x\n  function keys are off") == "while x(function keys are off)"
}

test "in any language and any place, a line that begins with a backslash is read as a step is" (
  role: Role,
  sequel: Sequel?,
) {
  for (_, file) in keyword_files {
    keywords = keywords_in(file)
    other = forms_in(file, "other")[0]
    openers: List<Text> = ["if", "repeat", "for", "switch"].map(key => line_in(file, key) + "\n")
    for form in forms_in(file, role.key) {
      line = form.replace("...", other) + (sequel?.text else "")
      for above in openers + blocks_in(file).map(block => block.1) {
        for indent in ["", " "] {
          expect outcome("{above}{indent}\\{line}", keywords)
            == outcome("{above}{indent}@", keywords).replace("@", line)
        }
      }
    }
  }
}
