// The first screen, which has every clause that's in use.
import ../../src/playbook
import ./layout { Shell }

view OverviewScreen() at "/" in Shell {
  live clauses = await Server.playbook.clauses()

  <h1>"Funnels"</h1>
  <ul class="list">
    for clause in @clauses if not clause.is_archived { <li>{clause.details.name}</li> }
  </ul>
}
