// The head's list of clauses.
import icons { Icon }
import ../../src/playbook { Clause }
import ./layout { HeadOnly }
import ./playbook_forms { NewClauseDialog }

view PlaybookScreen() at "/playbook" in HeadOnly {
  live clauses = await Server.playbook.clauses()
  var is_adding = false

  <title>"Playbook"</title>
  <header>
    <hgroup>
      <h1>"Playbook"</h1>
      <p>"Each clause has a ladder of positions, from your favorite to your last resort."</p>
    </hgroup>
    <button class="primary" on.click={@is_adding = true}>"Add a clause"</button>
  </header>
  if @clauses.is_empty() {
    <p class="empty">
      "Start with a clause that you often negotiate, such as the cap on liability."
    </p>
  }
  <ul class="list">
    for clause in @clauses.sorted_by(it => it.is_archived) { <ClauseRow clause={clause}/> }
  </ul>
  if @is_adding { <NewClauseDialog on.close={@is_adding = false}/> }
}

view ClauseRow(clause: Clause) {
  live titles = clause.positions.filter(it => it.step is not none).map(it => it.current.words.title)

  <li>
    <div>
      <h2><a class="quiet" href="/playbook/{clause.id}">{clause.details.name}</a></h2>
      <small>
        if @titles.is_empty() { "No positions yet" } else { {@titles.join(" → ")} }
      </small>
    </div>
    if clause.is_archived { <span class="badge">"Archived"</span> }
    <a class="button" href="/playbook/{clause.id}" aria-label="Edit {clause.details.name}">
      <Icon name={icons.pencil}/>"Edit"
    </a>
  </li>
}
