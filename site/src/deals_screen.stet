// A lawyer's own deals, or everyone's for the head.
import locale
import extra/data_table { FilterOption }
import ../../share/endings { Status }
import ../../src/account
import ../../src/deals
import ./duplicate_parts { DuplicateBadge, duplicate_label }
import ./ending_parts { status_label }
import ./layout { ReportLink, Shell }

view DealsScreen() at "/deals" in Shell {
  live me = await Server.account.me()
  live listed = await Server.deals.list()
  live columns = [
    data_table.column("name", "Deal", cell_class: "wrap"),
    data_table.column("lawyer", "Lawyer", filter: @me.is_head, hidden: not @me.is_head),
    data_table.column("ended_on", "Ended"),
    data_table.column("status", "Signed or lost", options: status_options(), searchable: false),
    data_table.column("on_ladder_count", "Clauses accepted", searchable: false),
    data_table.column("offer_count", "Offers made", searchable: false),
    data_table.column(
      "is_marked",
      "Duplicates",
      options: [FilterOption { value: "true", label: duplicate_label }],
      hidden: true,
      searchable: false,
    ),
  ]
  live table = data_table.table(@listed, deal => deal.id, @columns, default_sort: "-ended_on")

  <title>"Deals"</title>
  <header>
    <hgroup>
      if @me.is_head {
        <h1>"The team's deals"</h1>
        <p>"A deal's name is seen only by you and the lawyer who reported it."</p>
      } else {
        <h1>"Your deals"</h1>
        <p>"Only you and the head of the team see these names."</p>
      }
    </hgroup>
    <ReportLink/>
  </header>
  <data_table.DataTable table={@table} label="Deals" empty="No deals have been reported yet.">
    view cell(deal, field) {
      match field {
        "name" => {
          <a class="row-link" href="/deals/{deal.id}">{deal.name}</a>
          if deal.is_marked { " " <DuplicateBadge/> }
        }
        "ended_on" => "{locale.date(deal.ended_on)}"
        "status" => "{status_label(deal.status)}"
        "on_ladder_count" => "{deal.on_ladder_count} of {deal.clause_count}"
        "is_marked" => if deal.is_marked { {duplicate_label} }
        else => "{@table.cell_text(deal, field)}"
      }
    }
  </data_table.DataTable>
}

fn status_options() -> List<FilterOption> {
  Status.all.map(it => FilterOption { value: it.name, label: status_label(it) })
}
