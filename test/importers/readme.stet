// The examples in README.md, so that what's tested is what a user would copy.

import io
import ./project { import_line }

// The first example in a language under a heading, without its import of the package.
pub fn example_under(heading: Str, language: Str = "stet") -> Text {
  readme = io.read_text("README.md")
  rest = readme.cut_text("\n## {heading}\n").1 else panic("README.md lacks an example's heading")
  section = rest.cut_text("\n## ").0
  code = section.cut_text("```{language}\n").1 else panic("README.md lacks an example")
  code.cut_text("```").0.trim_prefix(import_line)
}

// An example with other code in place of its `main`, which has to come last.
pub fn with_main(example: Str, code: Str) -> Text { "{example.cut_text("fn main()").0}{code}" }
