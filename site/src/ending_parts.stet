// The words for how a deal and its clauses ended, which several screens use.
import ../../share/endings { Ending, Status }

pub table status_label(status: Status) -> Str {
  :signed       => "Signed"
  :lost         => "Lost"
  :not_recorded => "Not recorded"
}

pub table ending_label(ending: Ending) -> Str {
  :on_ladder    => "On the ladder"
  :off_ladder   => "Off the ladder"
  :broke_deal   => "Broke the deal"
  :left_open    => "Left open"
  :not_recorded => "Not recorded"
}

pub view EndingBadge(ending: Ending) {
  <span
    class="badge ending"
    class.success={ending == :on_ladder}
    class.primary={ending == :off_ladder}
    class.danger={ending == :broke_deal}
  >
    {ending_label(ending)}
  </span>
}
