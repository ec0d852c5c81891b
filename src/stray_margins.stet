// Refuses text in the drawing that may have been meant as a margins line, or as the rest of one. It
// would otherwise be read as a measurement.
import unicode
import ./diagram { Diagram }
import ./grid { Problem }
import ./labels { is_stacked, phrases }
import ./wording { read_wording }
import ./words { mentions_figure }

pub fn refuse_margins_in_drawing(diagram: Diagram) {
  lines = diagram.grid.margins_lines()
  for span in phrases(diagram) {
    (at, text) = (span.start, diagram.grid.text_at(span))
    is_under_line = lines.any(line => line.span.start.row < at.row and is_stacked(line.span, span))
    if is_under_line and is_only_figure(text) {
      message = "\"{text}\" could be one more margin. Put it on the margins line, or leave a blank "
        + "line under that"
      fail Problem { at, message }
    }

    if starts_with_margin(text)
        and mentions_figure(text)
        and not diagram.steps.any(step => step.span.start.row == at.row) {
      message =
        "\"{text}\" looks like a margins line. Write one such as \"margins: 0.5 kg, 0.1%\", "
          + "or give the stream another name"
      fail Problem { at, message }
    }
  }
}

// A label that can't be read is refused later, with its own reason.
fn is_only_figure(label: Str) -> Bool {
  wording = read_wording(label) catch _ { return false }
  wording.figures is [figure]
    and figure.margin is none
    and wording.name.is_empty()
    and not wording.is_product
}

fn starts_with_margin(label: Str) -> Bool {
  inner = unicode.trim_where(label, unicode.is_punctuation_or_symbol)
  unicode.split_prefix_where(inner, unicode.is_letter).0.lower_ascii() is "margin" | "margins"
}
