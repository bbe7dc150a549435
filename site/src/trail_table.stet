// The deals behind a clause's funnel.
import fields
import icons { Icon }
import locale
import time
import extra/data_table { FilterOption }
import ../../src/trails { NamedDeal, Stop, Trail }
import ./duplicate_parts { DuplicateBadge }
import ./ending_parts { EndingBadge, ending_label, status_label }

// What the table searches and sorts. A colleague's deal comes with no id, so a row goes by the
// `place` of its trail in the list.
data Row {
  place: Int,
  name: Text,
  lawyer: Text,
  month: time.Date,
  month_name: Text,
  status: Text,
  offers: Text,
  ending: Text,
  accepted: Text,
}

Row is fields.Fields

const none_accepted = "None accepted"

fn Row.new(place: Int, trail: Trail) -> Row {
  month = trail.month.first_day()
  var offers = trail.stops.map(label_of)
  if trail.ending == :not_recorded { offers.push(none_accepted) }
  Row {
    place,
    name: trail.deal?.name else "",
    lawyer: trail.deal?.lawyer else "",
    month,
    month_name: locale.date(month, :month_and_year),
    status: status_label(trail.status),
    offers: offers.join(" "),
    ending: ending_label(trail.ending),
    accepted: acceptance_of(trail).value,
  }
}

fn label_of(stop: Stop) -> Text {
  if stop.is_reworded { "{stop.title} (version {stop.offer.version})" } else { stop.title }
}

// Wordings can share a title, so the filter goes by which one was accepted.
fn acceptance_of(trail: Trail) -> FilterOption {
  stop = trail.stops.first_where(it => it.is_accepted)
    else return FilterOption { value: "none", label: none_accepted }
  FilterOption { value: "{stop.offer.position_id}-{stop.offer.version}", label: label_of(stop) }
}

fn acceptances(trails: [Trail]) -> List<FilterOption> {
  Map.of(trails.map(acceptance_of), it => (it.value, it)).values().sorted_by(it => it.label[..])
}

pub view TrailTable(trails: List<Trail>) {
  live rows = List.filled_by(trails.size, place => Row(place, trails[place]))
  live columns = [
    data_table.column("name", "Deal", cell_class: "wrap", also_shows: ["lawyer"]),
    data_table.column("month", "Ended", searchable: false, also_shows: ["month_name"]),
    data_table.column("status", "Signed or lost", filter: true),
    data_table.column("offers", "Offers, in order", sortable: false, cell_class: "wrap"),
    data_table.column("ending", "Ending", filter: true),
    data_table.column(
      "accepted",
      "Accepted",
      options: acceptances(trails),
      hidden: true,
      searchable: false,
    ),
  ]
  live table = data_table.table(@rows, row => "{row.place}", @columns, default_sort: "-month")

  <data_table.DataTable table={@table} label="Deals with this clause" empty="No deals to show.">
    view cell(row, field) {
      trail = trails.get(row.place) else return
      match field {
        "name" => <DealName deal={trail.deal}/>
        "month" => "{row.month_name}"
        "offers" => <Stops trail={trail}/>
        "ending" => <EndingBadge ending={trail.ending}/>
        "accepted" => "{acceptance_of(trail).label}"
        else => "{@table.cell_text(row, field)}"
      }
    }
  </data_table.DataTable>
}

view DealName(deal: NamedDeal?) {
  if deal is some(named) {
    <a href="/deals/{named.id}">{named.name}</a>
    <small class="muted">" by {named.lawyer}"</small>
    if named.is_marked { " " <DuplicateBadge/> }
  } else {
    <span class="muted with-icon"><Icon name={icons.lock}/>"A colleague's deal"</span>
  }
}

view Stops(trail: Trail) {
  <ol class="trail">
    for i, stop in trail.stops key i {
      <li>
        <span class="badge" class.success={stop.is_accepted}>
          if stop.is_accepted {
            <Icon name={icons.check}/><span class="sr-only">"Accepted: "</span>
          }
          {label_of(stop)}
        </span>
      </li>
    }
    if trail.ending == :not_recorded {
      <li><small class="muted">{none_accepted}</small></li>
    }
  </ol>
}
