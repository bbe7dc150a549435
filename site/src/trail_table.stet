// The deals behind a clause's funnel.
import fields
import icons { Icon }
import locale
import time
import extra/data_table { FilterOption }
import ../../src/trails { NamedDeal, Stop, Trail }

// What the table searches and sorts. A colleague's deal comes with no id, so a row goes by the
// `place` of its trail in the list.
data Row {
  place: Int,
  name: Text,
  lawyer: Text,
  month: time.Date,
  month_name: Text,
  offers: Text,
  accepted: Text,
}

Row is fields.Fields

fn Row.new(place: Int, trail: Trail) -> Row {
  (month, ending) = (trail.month.first_day(), ending_of(trail))
  Row {
    place,
    name: trail.deal?.name else "",
    lawyer: trail.deal?.lawyer else "",
    month,
    month_name: locale.date(month, :month_and_year),
    offers: "{trail.stops.map(label_of).join(" ")} {ending.label}",
    accepted: ending.value,
  }
}

fn label_of(stop: Stop) -> Text {
  if stop.is_reworded { "{stop.title} (version {stop.offer.version})" } else { stop.title }
}

// Wordings can share a title, so the filter goes by which one was accepted.
fn ending_of(trail: Trail) -> FilterOption {
  stop = trail.stops.first_where(it => it.is_accepted)
    else return FilterOption { value: "none", label: "None accepted" }
  FilterOption { value: "{stop.offer.position_id}-{stop.offer.version}", label: label_of(stop) }
}

fn endings(trails: [Trail]) -> List<FilterOption> {
  Map.of(trails.map(ending_of), it => (it.value, it)).values().sorted_by(it => it.label[..])
}

pub view TrailTable(trails: List<Trail>) {
  live rows = List.filled_by(trails.size, place => Row(place, trails[place]))
  live columns = [
    data_table.column("name", "Deal", cell_class: "wrap", also_shows: ["lawyer"]),
    data_table.column("month", "Ended", searchable: false, also_shows: ["month_name"]),
    data_table.column("offers", "Offers, in order", sortable: false, cell_class: "wrap"),
    data_table.column(
      "accepted",
      "Accepted",
      options: endings(trails),
      hidden: true,
      searchable: false,
    ),
  ]
  live table = data_table.table(@rows, row => "{row.place}", @columns, default_sort: "-month")

  <data_table.DataTable table={@table} label="Deals with this clause" empty="No deals to show.">
    view cell(row, field) {
      trail = trails.get(row.place) else return
      match field {
        "name" => <DealName deal={trail.deal}/>
        "month" => "{row.month_name}"
        "offers" => <Stops stops={trail.stops}/>
        "accepted" => "{ending_of(trail).label}"
        else => "{@table.cell_text(row, field)}"
      }
    }
  </data_table.DataTable>
}

view DealName(deal: NamedDeal?) {
  if deal is some(named) {
    <a href="/deals/{named.id}">{named.name}</a>
    <small class="muted">" by {named.lawyer}"</small>
  } else {
    <span class="muted with-icon"><Icon name={icons.lock}/>"A colleague's deal"</span>
  }
}

view Stops(stops: List<Stop>) {
  <ol class="trail">
    for i, stop in stops key i {
      <li>
        <span class="badge" class.success={stop.is_accepted}>
          if stop.is_accepted {
            <Icon name={icons.check}/><span class="sr-only">"Accepted: "</span>
          }
          {label_of(stop)}
        </span>
      </li>
    }
    if not stops.any(stop => stop.is_accepted) {
      <li><small class="muted">"None accepted"</small></li>
    }
  </ol>
}
