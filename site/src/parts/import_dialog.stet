// Imports a rate list from a CSV file, or from rows pasted out of a spreadsheet.
import icons { Icon }
import time { Date }
import uploads
import widgets/dialog
import ../rules/columns { Columns }
import ../rules/deck { Deck }
import ../rules/edits { Edit }
import ../rules/sheets
import ../state
import ./review { ReviewForm }
import ./wording { short_date }

const most_problems_listed = 5

const example =
  "Prefix,Destination,Price,Effective\n447,UK Mobile,0.0118,2027-03-01\n4470,UK Personal,delete,"

// A file's text stays out of the field, where thousands of lines would make the page slow.
data Chosen { name: Text, text: Text }

pub view ImportDialog(id: Int, deck: Deck, on.close) {
  var pasted = ""
  var chosen: Chosen? = none
  var is_unreadable = false
  var from: Date? = state.today
  var is_complete = false

  live sheet = sheets.read(@chosen?.text else @pasted, @from else state.today)
  live is_ready = @sheet.problems.is_empty() and not @sheet.lines.is_empty()
  live changes: List<Edit> = if @is_ready and @from is some(day) {
    @sheet.edits(deck, @is_complete, day)
  } else {
    []
  }

  live missing = if not @sheet.problems.is_empty() {
    "Nothing is imported until every row can be read."
  } else if @sheet.lines.is_empty() {
    "Choose a file, or paste some rows under their headings."
  } else {
    "Give the day that undated rows start."
  }

  action open(files: List<File>) {
    restart if running

    file = files.first() else return
    bytes = await Files.read_bytes(file)
    @is_unreadable = bytes is none

    // Prefixes, prices and dates are ASCII in any encoding that a spreadsheet writes as CSV.
    @chosen = bytes.map(it => Chosen { name: Files.name(file), text: it.utf8_lossy() })
  }

  <dialog.AlertDialog class="roomy" aria-label="Import rates" on.close={on.close()}>
    <ReviewForm
      id={id}
      changes={@changes}
      missing={@missing}
      button="Import"
      can_postpone={not @sheet.has_dates}
      on.postpone={@from = value}
      on.close={on.close()}
    >
      <h2>"Import rates"</h2>
      <uploads.DropZone class="stack" on.files={open(value)}>
        if @chosen is none {
          <label>
            "Paste rows, or drop a CSV file here"
            <textarea
              class="digits rows"
              placeholder={example}
              spellcheck="false"
              value={edit @pasted}
            ></textarea>
          </label>
        }
        <div class="row">
          <uploads.FileButton accept=".csv,.tsv,.txt" multiple={false} on.files={open(value)}>
            <Icon name={icons.upload}/>"Choose a file"
          </uploads.FileButton>
          if @chosen is some(file) {
            <button
              type="button"
              class="ghost"
              aria-label="Put away {file.name}"
              on.click={@chosen = none}
            >
              {file.name}<Icon name={icons.x}/>
            </button>
          }
          if @is_ready {
            <span class="muted end" role="status">
              "{@sheet.lines.size.with_noun("row", "rows")} read"
            </span>
          }
        </div>
      </uploads.DropZone>
      if @is_unreadable { <p class="alert danger">"That file couldn't be opened."</p> }
      if @sheet.columns is some(columns) { <ColumnsRead columns={columns}/> }
      if not @sheet.problems.is_empty() { <Problems problems={@sheet.problems}/> }
      <div class="fields">
        <label>"Rows with no date start on" <input type="date" value={edit @from}/></label>
      </div>
      <label>
        <input type="checkbox" checked={edit @is_complete}/>
        "This is the whole list, so delete any other prefix"
      </label>
      if @is_complete and @is_ready and @from is some(day) {
        <Takeover day={@sheet.takeover(day)} overruled={edits.count_overruled(deck, @changes)}/>
      }
    </ReviewForm>
  </dialog.AlertDialog>
}

view Takeover(day: Date, overruled: Int) {
  <p class="alert takeover" role="status">
    "This list takes over on {short_date(day, state.today)}."
    if overruled > 0 {
      " It cancels {overruled.with_noun("other price or deletion", "other prices or deletions")} recorded for the prefixes that it lists."
    }
  </p>
}

// No list of headings fits every supplier, so the analyst gets to see what was made of them.
view ColumnsRead(columns: Columns) {
  others = columns.others().map(at => columns.label(at))
  ignored = columns.ignored().map(at => columns.label(at))

  <dl class="columns-read">
    <dt>"Prefix"</dt>
    <dd>{columns.label(columns.prefix)}</dd>
    <dt>"Price"</dt>
    <dd>{columns.label(columns.price)}</dd>
    <dt>"Start date"</dt>
    <dd>{columns.from.map(at => columns.label(at)) else "The file has no start date column"}</dd>
    if not others.is_empty() {
      <dt>"Also read"</dt>
      <dd>{others.join(", ")}</dd>
    }
    <dt>"Ignored"</dt>
    <dd class.warning={not ignored.is_empty()}>
      if ignored.is_empty() { "No columns" } else { {ignored.join(", ")} }
    </dd>
  </dl>
}

view Problems(problems: [Text]) {
  <ul class="alert danger problems">
    for at, problem in problems[..min(problems.size, most_problems_listed)] key at {
      <li>{problem}</li>
    }
    if problems.size > most_problems_listed {
      <li>"And {(problems.size - most_problems_listed).with_commas()} more."</li>
    }
  </ul>
}
