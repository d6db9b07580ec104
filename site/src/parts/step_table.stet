// The lines of a proposal.
import fields
import time { Date }
import extra/data_table
import ../rules/digits { Digits }
import ../rules/prices { Price }
import ../rules/proposals { Purpose, Step }
import ../state
import ./numbers { Dialed }
import ./wording { dollars, relative, short_date }

data Row {
  prefix: Digits,
  destination: Text,
  from: Date,
  purpose: Purpose,
  is_deletion: Bool,
  listed: Price?,
  cost: Price?,
  proposed: Price?,
}

Row is fields.Fields

fn row_of(step: Step) -> Row {
  Row {
    prefix: step.line.prefix,
    destination: step.line.destination,
    from: step.line.from,
    purpose: step.purpose,
    is_deletion: step.line.charge is none,
    listed: step.listed,
    cost: step.cost,
    proposed: step.proposed,
  }
}

const columns = [
  data_table.column("destination", "Range"),
  data_table.column("from", "Starts"),
  data_table.column("purpose", "Why", cell_class: "wrap"),
  data_table.column("listed", "As listed"),
  data_table.column("cost", "Costs"),
  data_table.column("proposed", "Proposed"),
  data_table.actions_column("Leave out", width: 110),
]

pub view StepTable(steps: [Step], on.skip: Digits) {
  live table = data_table.table(steps.map(row_of), row => "{row.prefix}/{row.from}", columns)

  <data_table.Table table={@table} label="Proposed rates" class="two-line">
    view cell(row, field) {
      match field {
        "destination" => <div>
          <b>{row.destination}</b><small><Dialed number={row.prefix}/></small>
        </div>
        "from" => <div>
          {short_date(row.from, state.today)}<small>{relative(row.from, state.today)}</small>
        </div>
        "purpose" => <Reason row={row}/>
        "listed" => "{price_text(row.listed)}"
        "cost" => "{price_text(row.cost)}"
        "proposed" => <b>
          if row.purpose == :block { "Blocked" } else { {price_text(row.proposed)} }
        </b>
        else => if row.purpose is :raise | :block {
          <button
            class="ghost small"
            aria-label="Leave out {row.prefix}"
            on.click={on.skip(row.prefix)}
          >
            "Leave out"
          </button>
        }
      }
    }
  </data_table.Table>
  if @table.page_count > 1 { <data_table.Footer table={@table}/> }
}

view Reason(row: Row) {
  <div>
    match row.purpose {
      :raise => <span class="badge warning">"Increase"</span>
      :hold | :spare => <span class="badge">"No change"</span>
      :revert => <span class="badge success">"Increase ends"</span>
      :block => <span class="badge danger">"Block"</span>
      :reopen => <span class="badge success">"Block ends"</span>
    }
    if row.is_deletion {
      <small>"The prefix is deleted again"</small>
    } else if row.purpose == :hold {
      <small>"Keeps it out of a broader increase"</small>
    } else if row.purpose == :spare {
      <small>"Keeps it out of a broader block"</small>
    }
  </div>
}

fn price_text(price: Price?) -> Text { price.map(amount => dollars(amount)) else "–" }
