// A circle's wordings, with an arrow for each way that one was corrected to another.
import ../../share/answer { have_wording }
import ../../src/summary { Arrow, Summary }
import ./answer_parts { for_meanings }
import ./ring { Point }

// More labels than this would overlap. The list of corrections says the same in words.
const max_wordings = 8

pub view CircleDrawing(entry: Summary) {
  live count = entry.wordings.size
  live description = entry.within.map(describe).join(". ")

  if 2 <= @count <= max_wordings {
    <div class="drawing" role="img" aria-label={@description} dir="ltr">
      <svg viewBox="0 0 {ring.width} {ring.height}">
        for i, arrow in entry.within key i {
          (from, to) = ends(entry, arrow)
          <path class="arrow" d={ring.arrow(from, to, @count)}/>
        }
        for i, wording in entry.wordings key i {
          dot = ring.point(F64(i), @count)
          <circle cx={dot.x} cy={dot.y} r="7" class.chosen={have_wording(entry.answers, wording)}/>
        }
      </svg>
      for i, wording in entry.wordings key i {
        <Caption at={ring.point(F64(i), @count, outset: 16.0)}>
          if entry.answers.is_empty() or have_wording(entry.answers, wording) {
            meanings = for_meanings(entry.answers.filter(it => it.wording == wording))
            <bdi class="wording">{wording}</bdi>
            if meanings != "" { <small>{meanings}</small> }
          } else {
            <del class="wording" dir="auto">{wording}</del>
          }
        </Caption>
      }
      for i, arrow in entry.within key i {
        (from, to) = ends(entry, arrow)
        if ring.is_next(from, to, @count) and @count <= 4 {
          <Caption at={ring.point(F64(from) + 0.5, @count, outset: 12.0)}>
            <small>{credit(arrow)}</small>
          </Caption>
        }
      }
    </div>
  }
}

// This is HTML over the picture, so that a long wording wraps and stays readable on a phone.
view Caption(at: Point, children: view()) {
  <span
    class="caption {ring.side_of(at).name}"
    style.left="{at.x / ring.width * 100.0}%"
    style.top="{at.y / ring.height * 100.0}%"
  >
    children()
  </span>
}

fn ends(entry: Summary, arrow: Arrow) -> (Int, Int) {
  from = entry.wordings.find(arrow.replaced) else panic("an arrow starts in its circle")
  to = entry.wordings.find(arrow.replacement) else panic("an arrow ends in its circle")
  (from, to)
}

fn credit(arrow: Arrow) -> Text {
  names = arrow.reviewers.join(", ")
  if arrow.times > 1 { "{names} ×{arrow.times}" } else { names }
}

fn describe(arrow: Arrow) -> Text {
  "{arrow.replaced} to {arrow.replacement}, by {credit(arrow)}"
}
