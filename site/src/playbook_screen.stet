// The list of clauses.
import ../../src/playbook
import ./layout { Layout }

view PlaybookScreen() at "/" in Layout {
  live clauses = await Server.playbook.clauses()

  <header>
    <h1>"Playbook"</h1>
    <button on.click={Server.sign_out("/")}>"Sign out"</button>
  </header>
  <ul class="list">
    for clause in @clauses { <li>{clause.details.name}</li> }
  </ul>
}
