// The clients and languages that corrections are filed under.
import ../../src/labels
import ./layout { Shell }

view LabelsScreen() at "/clients" in Shell {
  live all = await Server.labels.list()

  <h1>"Clients and languages"</h1>
  <ul class="list">
    for label in @all { <li>{label.name}</li> }
  </ul>
}
