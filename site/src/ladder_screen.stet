// Where the head edits one clause and its ladder.
import icons { Icon }
import extra/sortable { Sortable }
import ../../src/ladders { Position }
import ../../src/playbook { Clause }
import ./layout { BackLink, HeadOnly }
import ./playbook_forms { ClauseDetailsDialog, NewPositionDialog, RewordDialog }
import ./position_parts { StandingBadge, StandingButton, StepNumber }

view LadderScreen(id: Text) at "/playbook/{id}" in HeadOnly {
  live clause = await Server.playbook.clause(id)
  live steps = @clause.positions.filter(it => it.standing != :retired)
  live retired = @clause.positions.filter(it => it.standing == :retired)
  var is_adding = false

  <title>{@clause.details.name}</title>
  <BackLink href="/playbook" label="All clauses"/>
  <ClauseHeader clause={@clause}/>
  if @steps.is_empty() {
    <p class="empty">"Add the position that you'd most like, and then each fallback in turn."</p>
  } else {
    <Ladder steps={@steps}/>
  }
  <div class="row">
    <button class="primary" on.click={@is_adding = true}>
      <Icon name={icons.plus}/>"Add a position"
    </button>
    <small class="muted">
      "Your favorite goes first. Moving or skipping a step keeps its tally."
    </small>
  </div>
  if not @retired.is_empty() {
    <section>
      <h2>"Retired positions"</h2>
      for position in @retired { <div class="card"><Rung position={position}/></div> }
    </section>
  }
  if @is_adding {
    <NewPositionDialog clause_id={id} on.close={@is_adding = false}/>
  }
}

view ClauseHeader(clause: Clause) {
  var is_editing = false

  <header>
    <hgroup>
      <h1>{clause.details.name}</h1>
      <p class="prose">{clause.details.guidance}</p>
    </hgroup>
    <a class="button ghost" href="/clauses/{clause.id}">"See the funnel"</a>
    <button on.click={@is_editing = true}>"Edit details"</button>
    <button on.click={await Server.playbook.set_archived(clause.id, not clause.is_archived)}>
      if clause.is_archived { "Restore" } else { "Archive" }
    </button>
  </header>
  if clause.is_archived {
    <p class="alert">"This clause is archived, so it can't be added to a report."</p>
  }
  if @is_editing {
    <ClauseDetailsDialog clause={clause} on.close={@is_editing = false}/>
  }
}

view Ladder(steps: List<Position>) {
  // A step stays where it was dropped while that's being saved.
  live moves = Server.ladders.move.pending.map(call => (call.args.id, call.args.before_id))

  <Sortable
    class="ladder"
    label="Ladder"
    items={after_moves(steps, @moves)}
    id={position => position.id}
    name={position => position.current.words.title}
    by_handle_only={true}
    on.move={Server.ladders.move(value.id, value.before)}
  >
    view row(position) { <Rung position={position}/> }
  </Sortable>
}

fn after_moves(take steps: List<Position>, moves: [(Text, Text?)]) -> List<Position> {
  for (id, before_id) in moves {
    moved = steps.remove(steps.find_where(it => it.id == id) else continue)
    steps.insert(steps.find_where(it => it.id == before_id) else steps.size, moved)
  }

  steps
}

view Rung(position: Position) {
  live title = position.current.words.title
  var is_rewording = false

  <div class="rung">
    <StepNumber position={position}/>
    <div class="stack">
      <div class="row">
        <h3>{@title}</h3>
        <StandingBadge position={position}/>
        if position.current.version > 1 {
          <span class="badge">"Version {position.current.version}"</span>
        }
      </div>
      <p class="contract-text">{position.current.words.text}</p>
      <div class="row">
        <button class="small" aria-label="Reword {@title}" on.click={@is_rewording = true}>
          "Reword"
        </button>
        <StandingButton
          position={position}
          to={if position.standing == :in_use { :skipped } else { :in_use }}
        />
        if position.standing != :retired { <StandingButton position={position} to={:retired}/> }
      </div>
    </div>
  </div>
  if @is_rewording {
    <RewordDialog position={position} on.close={@is_rewording = false}/>
  }
}
