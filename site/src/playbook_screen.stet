// The list of clauses.
import ../../src/playbook
import ./layout { Shell }

view PlaybookScreen() at "/" in Shell {
  live clauses = await Server.playbook.clauses()

  <header>
    <h1>"Playbook"</h1>
  </header>
  <ul class="list">
    for clause in @clauses { <li>{clause.details.name}</li> }
  </ul>
}
