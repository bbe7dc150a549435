// The dialogs in which the head adds or changes a clause or a position. Escape closes one and keeps
// its draft, and Cancel discards that.
import drafts
import editing { Draft }
import router
import widgets/dialog { AlertDialog }
import widgets/toasts
import ../../src/ladders { Position, Words }
import ../../src/playbook { Clause, ClauseDetails }
import ../../src/terms { AgreedTerms }
import ./layout { Field, FormButtons }

pub view NewClauseDialog(on.close) {
  var draft = Draft<ClauseDetails>.blank()

  <AlertDialog aria-label="New clause" class="roomy" on.close={on.close()}>
    <form
      edits={edit @draft}
      key={1}
      on.submit={
        id = await Server.playbook.add(form)
        router.push("/playbook/{id}")
      }
    >
      <h2>"New clause"</h2>
      <drafts.Autosave name="new clause"/>
      <ClauseFields details={edit @draft}/>
      <FormButtons save="Add clause" on.cancel={on.close()}/>
    </form>
  </AlertDialog>
}

pub view ClauseDetailsDialog(clause: Clause, on.close) {
  var draft = Draft.of(clause.details)

  <AlertDialog aria-label="Clause details" class="roomy" on.close={on.close()}>
    <form
      edits={edit @draft}
      key={clause.id}
      on.submit={
        await Server.playbook.describe(clause.id, form)
        on.close()
      }
    >
      <h2>"Clause details"</h2>
      <drafts.Autosave name="clause details"/>
      <ClauseFields details={edit @draft}/>
      <FormButtons save="Save" on.cancel={on.close()}/>
    </form>
  </AlertDialog>
}

// Here and in WordsFields, `autofocus` keeps a dialog from opening on a draft's Discard button.
view ClauseFields(edit details: Draft<ClauseDetails>) {
  <Field
    label="Name"
    value={edit @details.name}
    placeholder="Limitation of liability"
    required
    autofocus
  />
  <label>
    "Guidance for lawyers (optional)" <textarea value={edit @details.guidance}></textarea>
  </label>
}

// The wording starts as the `agreed` terms, if there are any. What's saved has no tie to their
// deal.
pub view NewPositionDialog(clause_id: Str, agreed: AgreedTerms? = none, on.close) {
  var draft =
    Draft<Words>.blank().preset((edit new) => if agreed is some(it) { new.text.set(it.text) })

  <AlertDialog aria-label="New position" class="roomy" on.close={on.close()}>
    <form
      edits={edit @draft}
      key={clause_id}
      on.submit={
        _ = await Server.ladders.add(clause_id, form)
        if agreed is not none {
          toasts.show("It's now the ladder's last step.", kind: :success)
        }
        on.close()
      }
    >
      <h2>"New position"</h2>
      <drafts.Autosave
        name={if agreed is some(it) { "position from {it.deal_id}" } else { "new position" }}
      />
      <WordsFields words={edit @draft}/>
      if agreed is not none {
        <p class="alert warning">
          "Everyone on the team will see this title and wording. Take out anything that names the other side."
        </p>
      }
      <FormButtons save="Add position" on.cancel={on.close()}/>
    </form>
  </AlertDialog>
}

pub view RewordDialog(position: Position, on.close) {
  var draft = Draft.of(position.current.words)

  <AlertDialog aria-label="Reword this position" class="roomy" on.close={on.close()}>
    <form
      edits={edit @draft}
      key={position.id}
      on.submit={
        await Server.ladders.reword(position.id, form)
        on.close()
      }
    >
      <h2>"Reword this position"</h2>
      <drafts.Autosave name="rewording {position.id}"/>
      <WordsFields words={edit @draft}/>
      <p class="alert">
        "Any change to the title or the wording starts a fresh tally. Earlier reports keep the words that they offered."
      </p>
      <FormButtons save="Save and start a fresh tally" on.cancel={on.close()}/>
    </form>
  </AlertDialog>
}

view WordsFields(edit words: Draft<Words>) {
  <Field
    label="Title"
    value={edit @words.title}
    placeholder="Cap at 12 months' fees"
    required
    autofocus
  />
  <label>
    "Wording" <textarea class="contract-text" value={edit @words.text} required></textarea>
  </label>
}
