// The clients and languages that corrections are filed under.
import ../../src/labels
import ./layout { Layout }

view LabelsScreen() at "/" in Layout {
  live all = await Server.labels.list()

  <h1>"Clients and languages"</h1>
  <ul class="list">
    for label in @all { <li>{label.name}</li> }
  </ul>
  <button on.click={Server.sign_out("/")}>"Sign out"</button>
}
