// Lays out text for a terminal or a printed card.
import unicode
import unicode/wrapping

const width = 72

pub fn heading(title: Str) -> Text { "{title}\n{"=".repeat(unicode.display_width(title))}\n" }

pub fn paragraph(text: Str, indent: Size = 0) -> Text {
  lines = wrapping.at_spaces(text, F64(width - indent), line => F64(unicode.display_width(line)))
  lines.map(line => "{" ".repeat(indent)}{line}\n").join("")
}

pub fn bullet(text: Str) -> Text { "* {paragraph(text, indent: 2).trim_start()}" }

expect heading("Färja") == "Färja\n=====\n"
expect paragraph("{"a".repeat(68)} b c", indent: 2) == "  {"a".repeat(68)} b\n  c\n"
