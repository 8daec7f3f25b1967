// Which corrections undo a colleague's.
import ./circles
import ./correction { Author, Correction }

pub data Undoing { correction: Correction, undone: Author }

// Takes one chapter's corrections. Rulings are ignored, since settling a circle doesn't change who
// went round it. Improving on a colleague's wording isn't undoing it unless that leads back.
pub fn find(corrections: [Correction]) -> List<Undoing> {
  var last_put_in_by = Map<Text, Author>(), found = List<Undoing>()
  for correction in within_circles(corrections) {
    // A correction can only be undone once, however often its wording is taken out afterward.
    put_in_by = last_put_in_by.swap_remove(correction.replaced)
    if put_in_by is some(undone) and undone != correction.author {
      found.push(Undoing { correction, undone })
    }

    last_put_in_by[correction.replacement] = correction.author
  }

  found
}

fn within_circles(corrections: [Correction]) -> List<Correction> {
  var circle_of = Map<Text, Int>()
  for number, circle in circles.find(corrections) {
    for wording in circle { circle_of[wording] = number }
  }

  corrections.filter(
    it => circle_of.has(it.replaced) and circle_of.get(it.replaced) == circle_of.get(it.replacement)
  )
}
