// Following corrections from one wording to the next, to find where they lead back to the start.
import graph
import ./correction { Correction }

// Returns the wordings of each circle, in the order that the corrections lead through them. Circles
// that share a wording are one, since no ruling could settle either of them alone.
pub fn find(corrections: [Correction]) -> List<List<Text>> {
  steps = corrections.map(it => (Text(it.replaced), Text(it.replacement)))
  graph.strongly_connected_components(steps.map(step => step.0), steps)
    .filter(group => group.size > 1)
}
