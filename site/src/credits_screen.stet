// A member's own credits, and everything that has changed them.
import locale
import extra/data_table
import ../../share/count { grant }
import ../../src/credits { Entry }
import ./layout { MemberLayout }

const bars_in_chart = 12

view CreditsScreen() at "/credits" in MemberLayout {
  live balance = await Server.credits.balance()
  live entries = await Server.credits.statement()

  <title>"Your credits"</title>
  <hgroup>
    <h1>"Your credits"</h1>
    <p>"Credits aren't money. They give weight to your ticks, and only you can see them."</p>
  </hgroup>
  <dl class="sum">
    <div class="card"><dt>"Earned"</dt><dd>{@balance.earned.with_commas()}</dd></div>
    <div class="card minus"><dt>"Spent"</dt><dd>{@balance.spent.with_commas()}</dd></div>
    <div class="card equals"><dt>"Saved up"</dt><dd>{@balance.held.with_commas()}</dd></div>
  </dl>
  if @entries.is_empty() {
    <p class="empty">
      "You'll gain {grant} credits when the first vote that you take part in closes."
    </p>
  } else {
    <BalanceChart entries={@entries[max(0, @entries.size - bars_in_chart)..]}/>
    <Statement entries={@entries}/>
  }
}

// The statement has the same figures, so screen readers skip this.
view BalanceChart(entries: [Entry]) {
  live tallest = max(grant, entries.map(entry => entry.balance).max() else 0)

  <div class="card stack" aria-hidden="true">
    <h2>"Your credits over time"</h2>
    <div class="chart">
      for entry in entries key entry.id {
        <div class="column">
          <div class="plot">
            <div class="bar" style.height="{entry.balance * 100 / @tallest}%">
              <span>{entry.balance.with_commas()}</span>
            </div>
          </div>
          <span class="label">{locale.moment_date(entry.at, :month_and_day)}</span>
        </div>
      }
    </div>
  </div>
}

view Statement(entries: List<Entry>) {
  live columns = [
    data_table.column("title", "What happened", sortable: false, cell_class: "wrap"),
    data_table.column("at", "Date", sortable: false),
    data_table.column("gained", "Gained", sortable: false),
    data_table.column("paid", "Paid", sortable: false),
    data_table.column("returned", "Returned", sortable: false),
    data_table.column("balance", "Saved up", sortable: false),
  ]
  live table = data_table.table(entries.reversed(), entry => entry.id, @columns)

  <div class="card stack">
    <h2>"Your statement"</h2>
    <data_table.Table table={@table} label="Your statement" class="statement">
      view cell(entry, field) { "{cell_text(entry, field)}" }
    </data_table.Table>
    if @table.page_count > 1 { <data_table.Footer table={@table}/> }
  </div>
}

fn cell_text(entry: Entry, field: Str) -> Text {
  match field {
    "title" if entry.returned > 0 => "{entry.title} was canceled"
    "title" if entry.title.is_empty() => "No outing won"
    "title" => "{entry.title} won"
    "at" => locale.moment_date(entry.at)
    "gained" => signed("+", entry.gained)
    "paid" => signed("−", entry.paid)
    "returned" => signed("+", entry.returned)
    else => entry.balance.with_commas()
  }
}

fn signed(sign: Str, credits: Int) -> Text {
  if credits == 0 { "" } else { "{sign}{credits.with_commas()}" }
}
