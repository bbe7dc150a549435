// The deals behind a clause's funnel.
import fields
import icons { Icon }
import locale
import time
import extra/data_table
import ../../src/trails { NamedDeal, Stop, Trail }

// What the table searches and sorts. A colleague's deal comes with no id, so a row goes by the
// `place` of its trail in the list.
data Row { place: Int, name: Text, lawyer: Text, month: time.Date, offers: Text, accepted: Text }

Row is fields.Fields

fn Row.new(place: Int, trail: Trail) -> Row {
  Row {
    place,
    name: trail.deal?.name else "",
    lawyer: trail.deal?.lawyer else "",
    month: trail.month.first_day(),
    offers: trail.stops.map(stop => stop.title).join(" "),
    accepted: trail.stops.first_where(stop => stop.is_accepted)?.title else "None accepted",
  }
}

pub view TrailTable(trails: List<Trail>) {
  live rows = List.filled_by(trails.size, place => Row(place, trails[place]))
  live columns = [
    data_table.column("name", "Deal", cell_class: "wrap", also_shows: ["lawyer"]),
    data_table.column("month", "Ended"),
    data_table.column("offers", "Offers, in order", sortable: false, cell_class: "wrap"),
    data_table.column("accepted", "Accepted", filter: true, hidden: true),
  ]
  live table = data_table.table(@rows, row => "{row.place}", @columns, default_sort: "-month")

  <data_table.DataTable table={@table} label="Deals with this clause" empty="No deals to show.">
    view cell(row, field) {
      trail = trails.get(row.place) else return
      match field {
        "name" => <DealName deal={trail.deal}/>
        "month" => "{locale.date(row.month, :month_and_year)}"
        "offers" => <Stops stops={trail.stops}/>
        else => "{@table.cell_text(row, field)}"
      }
    }
  </data_table.DataTable>
}

view DealName(deal: NamedDeal?) {
  if deal is some(named) {
    <a href="/deals/{named.id}">{named.name}</a>
    <small class="muted">" by {named.lawyer}"</small>
  } else {
    <span class="muted with-icon"><Icon name={icons.lock}/>"A colleague's deal"</span>
  }
}

view Stops(stops: List<Stop>) {
  <ol class="trail">
    for i, stop in stops key i {
      <li>
        <span class="badge" class.success={stop.is_accepted}>
          if stop.is_accepted {
            <Icon name={icons.check}/><span class="sr-only">"Accepted: "</span>
          }
          {stop.title}
          if stop.is_reworded { " (earlier wording)" }
        </span>
      </li>
    }
    if not stops.any(stop => stop.is_accepted) {
      <li><small class="muted">"None accepted"</small></li>
    }
  </ol>
}
