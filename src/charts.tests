import ./samples { ann, run_at }

fn queued(run: Run) -> (Int, Entry) {
  (1, Entry { run, status: :queued, submitted_at: Moment.epoch(), submitted_by: ann })
}

test "a spike of a millisecond shows at its full height in a day's plan" {
  window = Window { from: 0, now: 0, to: 24h.ms() }
  run = run_at("x", 12h.ms(), (9, 1), (2, 6h.ms()))
  peaks = column_peaks([run], window)
  expect peaks[449..452] == [0, 9, 2] and peaks[674..676] == [2, 0]
  expect timeline([queued(run)], window).text().contains("class='spike' x='560' y='41' width='1'")
}

test "a window with fewer milliseconds than columns has no gaps" {
  peaks = column_peaks([run_at("x", -5, (0, 0), (3, 100))], Window { from: 0, now: 1, to: 7 })
  expect peaks.all(peak => peak == 3)
}

test "the current is drawn to scale, with the limit at the top" {
  svg = current([run_at("x", 100, (10_000, 50), (5000, 200))], 10_000, Window {
    from: 0,
    now: 0,
    to: 900,
  })

  expect svg.text().contains("H210V32H260V122H410V212H1010")
  expect svg.text().contains(`class="limit" x1="110" x2="1010" y1="32"`)
}

test "each axis in view has one lane" {
  runs = [("y", 0), ("X", 0), ("x", 10), ("late", 900)].map(
    ((axis, start)) => run_at(axis, start, (0, 0), (1, 10))
  )
  svg = timeline(runs.map(queued), Window { from: 0, now: 0, to: 900 })
  expect svg.text().count("<rect") == 3 and svg.text().count(`class="lane"`) == 2
}

// The room that a label or a bar takes. A bar has no text.
data Shape { text: Text, left: Int, right: Int, top: Int, bottom: Int }

fn Shape.meets(self, other: Shape) -> Bool {
  max(@left, other.left) < min(@right, other.right)
    and max(@top, other.top) < min(@bottom, other.bottom)
}

fn attribute(tag: Str, name: Str) -> Int {
  value = tag.cut_text(" {name}='").1 else panic("the tag has no {name}")
  value.cut('\'').0.to_int() else panic("{name} isn't a number")
}

// The font is 12 pixels, and this allows for characters as wide as an emoji.
const char_width = 16

// Every label and bar, apart from the times along the top.
fn shapes_in(svg: Str) -> List<Shape> {
  var shapes = List<Shape>()
  for part in svg.replace(`"`, "'").split('<') {
    (tag, rest) = part.cut('>')
    if tag.starts_with("rect") {
      (x, y) = (attribute(tag, "x"), attribute(tag, "y"))
      (right, bottom) = (x + attribute(tag, "width"), y + attribute(tag, "height"))
      shapes.push(Shape { text: "", left: x, right, top: y, bottom })
    } else if tag.starts_with("text") and not tag.contains("'middle'") {
      text = rest else panic("the tag isn't closed")
      (width, y) = (text.char_count() * char_width, attribute(tag, "y"))
      left = attribute(tag, "x") - if tag.contains("'end'") { width } else { 0 }
      shapes.push(Shape { text, left, right: left + width, top: y - 12, bottom: y + 4 })
    }
  }

  shapes
}

table Letter | text: Str {
  latin      | "w"
  cyrillic   | "я"
  han        | "軸"
  emoji      | "🔩"
}

type NameLength = Int where 1 <= it <= 64
type Start = Int where -50 <= it < 900

data Lane { letter: Letter, length: NameLength, start: Start }

test "a lane's label is its whole name, is beside its bar, and covers nothing" (lanes: [Lane; 4]) {
  // The names may differ in nothing but their last character.
  names = List.filled_by(4, i => "{lanes[i].letter.text.repeat(lanes[i].length - 1)}{i}")
  entries = List.filled_by(4, i => queued(run_at(names[i], lanes[i].start, (0, 0), (1, 200))))
  svg = timeline(entries, Window { from: 0, now: 0, to: 900 }).into_text()
  shapes = shapes_in(svg)
  (labels, bars) = (shapes.filter(it => it.text != ""), shapes.filter(it => it.text == ""))
  expect labels.map(label => label.text).sorted() == names.sorted()

  for label in labels {
    lane = lanes[names.find(label.text) else panic("it's one of the names")]
    nearest = bars.min_by(bar => (bar.top - label.top).abs()) else panic("there are no bars")
    expect nearest.left == margin + max(lane.start, 0)
  }

  for i, shape in shapes {
    expect 0 <= shape.left and shape.right <= svg_width and shape.top >= top
    expect not shapes[..i].any(other => other.meets(shape))
  }
}
