// The words for how a deal and its clauses ended, which several screens use.
import ../../share/endings { Ending, EndingCounts, Status }

pub table status_label(status: Status) -> Str {
  :signed       => "Signed"
  :lost         => "Lost"
  :not_recorded => "Not recorded"
}

pub table ending_label(ending: Ending) -> Str {
  :on_ladder    => "On the ladder"
  :off_ladder   => "Off the ladder"
  :broke_deal   => "Broke the deal"
  :left_open    => "Left open"
  :not_recorded => "Not recorded"
}

pub view EndingBadge(ending: Ending) {
  <span
    class="badge ending"
    class.success={ending == :on_ladder}
    class.primary={ending == :off_ladder}
    class.danger={ending == :broke_deal}
  >
    {ending_label(ending)}
  </span>
}

// How many of a clause's deals ended each way.
pub view EndingTotals(counts: EndingCounts) {
  <dl class="ending-totals">
    for ending in Ending.all if ending != :not_recorded or counts.not_recorded > 0 {
      <div><dt>{ending_label(ending)}</dt><dd>{counts.count(ending).with_commas()}</dd></div>
    }
  </dl>
}
