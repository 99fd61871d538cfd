// Draws the histogram as an SVG page: a heading, the plot, the widths and the note. Lengths are in
// pixels.
part comparison, panels, plot

import big { Integer }
import markup
import unicode
import unicode/wrapping
import ./analysis { Analysis, Comparison, GroupCounts }
import ./bins { Histogram }
import ./column { Column }
import ./density { Point, Smoothing, Window }
import ./noise
import ./note
import ./number
import ./report
import ./rounding { Rounding }
import ./ticks

const page_width = 960.0
const left = 80.0
const right = 920.0

// A generous width for a character of a label or the note.
const character_width = 7.0
const line_height = 20.0
const longest_word = 28
const longest_title = 68

const style: Html = embed "style.svg"

fn px(length: F64) -> F64 { length.round_to(1) }
fn text_width(text: Str) -> F64 { F64(unicode.display_width(text)) * character_width }

// A group's name may be all capitals, or in any script, so this allows more for those.
fn name_width(text: Str) -> F64 {
  character_width * text.char_list().sum(character => match character {
    'm' | 'w' | 'M' | 'W' | '@' | '%' => 2.0
    'A'..='Z' => 1.5
    ' '..='~' => 1.0
    else => 1.0 + F64(unicode.char_width(character))
  })
}

// Leaves out the middle of a text that has more than `most` characters.
fn shortened(text: Str, most: Int) -> Text {
  characters = text.char_list()
  if characters.size <= most { return text }
  ends = [characters.first_items((most - 1) / 2), characters.last_items(most / 2)]
  ends.map(end => end.map(character => "{character}").join("")).join("…")
}

type Anchor = start | middle | end
type Role = title | heading | strong | plain | muted | count | warning

fn label(x: F64, y: F64, anchor: Anchor, role: Role, text: Str) -> Html {
  "<text x='{px(x)}' y='{px(y)}' text-anchor='{anchor}' class='{role}'>{text}</text>\n"
}

fn note_lines(sentences: [Text], has_names: Bool) -> List<Text> {
  sentences.flat_map(sentence => {
    words = sentence.words().map(word => shortened(word, longest_word))
    wrapping.at_spaces(words.join(" "), right - left, line => if has_names {
      name_width(line)
    } else {
      text_width(line)
    })
  })
}

pub fn draw(source: Column, found: Analysis, title: Str) -> Text {
  proved require found.histogram.is_of(source.values)

  sentences = note.sentences(source, found)
  (plots, bottom) = match found.grouping {
    some(grouping) => draw_panels(source, found, grouping.groups)
    none => draw_column(source, found)
  }

  var parts: List<Html> = [
    label(left, 42.0, :start, :title, shortened(title, longest_title)),
    label(left, 66.0, :start, :plain, note.totals(found)),
    plots,
  ]

  var y = bottom + 80.0
  if found.comparison is some(compared) {
    parts.push(draw_comparison(compared, source.scale, y))
    y += comparison_height
  }

  parts.push(label(left, y, :start, :heading, "Why these bins"))
  for line in note_lines(sentences, found.grouping is not none) {
    y += line_height
    parts.push(label(left, y + 4.0, :start, :plain, line))
  }

  height = y + 36.0
  page: Html = """
    <svg xmlns='http://www.w3.org/2000/svg' width='{page_width}' height='{height}' viewBox='0 0 {page_width} {height}' role='img'>
    <title>{title}</title>
    <desc>{note.totals(found)}. {sentences.join(" ")}</desc>
    {style}<rect width='100%' height='100%' fill='white'/>
    {parts}</svg>

    """
  page.xml()
}
