// How a deal and each of its clauses ended, and which of those go together.

// Only a deal that was reported before the form asked can be `not_recorded`.
pub type Status = signed | lost | not_recorded

// Why none of a clause's offers was accepted.
pub type Reason = off_ladder | broke_deal | left_open

pub type Ending = on_ladder | off_ladder | broke_deal | left_open | not_recorded

pub table ending_of(is_accepted: Bool, reason: Reason?) -> Ending {
  true  | _                 => :on_ladder
  false | some(:off_ladder) => :off_ladder
  false | some(:broke_deal) => :broke_deal
  false | some(:left_open)  => :left_open
  false | none              => :not_recorded
}

// The first row that matches wins.
pub table fits(status: Status, ending: Ending) -> Bool {
  _                | :on_ladder                => true
  :signed or :lost | :off_ladder               => true
  :lost            | :broke_deal or :left_open => true
  :not_recorded    | :not_recorded             => true
  _                | _                         => false
}

// The form, the server and their claims all use those tables, so these hold them to the rules.
claim every ending: Ending {
  fits(:signed, ending) == (ending is :on_ladder | :off_ladder)
    and fits(:lost, ending) == (ending != :not_recorded)
    and fits(:not_recorded, ending) == (ending is :on_ladder | :not_recorded)
}

pub data StatusCounts { signed: Int, lost: Int, not_recorded: Int }

pub data EndingCounts {
  on_ladder: Int,
  off_ladder: Int,
  broke_deal: Int,
  left_open: Int,
  not_recorded: Int,
}

pub fn EndingCounts.count(self, ending: Ending) -> Int {
  match ending {
    :on_ladder => @on_ladder
    :off_ladder => @off_ladder
    :broke_deal => @broke_deal
    :left_open => @left_open
    :not_recorded => @not_recorded
  }
}

// Returns the places in `clauses` of those that broke a deal or ended off the ladder.
pub fn bending_order(clauses: [EndingCounts]) -> List<Int> {
  claim every at: Int {
    result.has(at) == (clauses.get(at) is some(it) and (it.broke_deal > 0 or it.off_ladder > 0))
  }

  // Most deals broken comes first, then most off the ladder, and then the order that they came in.
  claim every i in 0..result.size {
    every j in 0..i {
      (first, later) = (clauses[result[j]], clauses[result[i]])
      if first.broke_deal != later.broke_deal {
        first.broke_deal > later.broke_deal
      } else if first.off_ladder != later.off_ladder {
        first.off_ladder > later.off_ladder
      } else {
        result[j] < result[i]
      }
    }
  }

  List
    .filled_by(clauses.size, at => at)
    .filter(at => clauses[at].broke_deal > 0 or clauses[at].off_ladder > 0)
    .sorted_by(at => (-clauses[at].broke_deal, -clauses[at].off_ladder, at))
}
