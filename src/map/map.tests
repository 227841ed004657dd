import /src/plan { Plan }
import /src/samples { SmallPlan, open_field }
import /src/survey { design }

// 8 m by 6 m fits at 1:30, where 1 m takes 33.333 mm.
test "the border and the scale bar agree with the stated scale" {
  svg = draw(design(open_field()))
  expect svg.contains("width='420mm' height='297mm'") and svg.contains("viewBox='0 0 420 297'")
  expect svg.contains("Scale 1:30 on A3")
  expect svg.contains("<rect x='37.667' y='55' width='266.667' height='200'/>")
  expect svg.contains("id='scale-bar' y='6' width='33.333'") and svg.contains(">1 m</text>")
  expect svg.contains("<text x='71' y='260'>1 E</text>")
  expect svg.contains("y='221.667' dy='1' text-anchor='end'>1 N</text>")
}

test "a name can't break the file" {
  svg = draw(design(Plan { ..open_field(), name: "<b>&\u{1}" }))
  expect svg.contains("<title>&lt;b&gt;&amp;\u{fffd}</title>") and not svg.contains("<b>")
}

test "every survey can be drawn" (small: SmallPlan) {
  svg = draw(design(small.plan()))
  expect svg.ends_with("</svg>\n") and not svg.contains("NaN")
}
