// Each product's side of an "All products" finding, which tells a short bin from one bad line.
import fields
import locale
import extra/data_table
import ../rules/line { Line }
import ../rules/overview { PoolFinding }
import ../rules/pool { Pool }
import ../rules/report { Subject }
import ../rules/verdict { Verdict }
import ../viewing
import ./pool_summary { has_averages }
import ./wording { complaints, decimal }

const rows_on_a_page = data_table.Query {}.page_size

// `in_stretches` has a cell for each shared stretch.
data Row {
  product: Text,
  calls: Int,
  average: F64,
  delay: Int,
  is_borrowed: Bool,
  in_stretches: List<Text>,
  standing: Text,
  verdict: Verdict,
}

Row is fields.Fields

fn row_for(line: Line, pool: Pool) -> Row {
  verdict = line.own.study.verdict()
  Row {
    product: line.own.subject.product,
    calls: line.tracing.traces.size,
    average: line.own.study.demand().average(),
    delay: line.own.delay.usual.days_until(50),
    is_borrowed: not line.own.delay.is_trusted(),
    in_stretches: pool.runs().map(run => {
      if line.part_of(run) is none { return "Not packed" }
      "{complaints(line.inside(run).complaints)}, {decimal(line.expected_in(run))} expected"
    }),
    standing: wording.standing(verdict),
    verdict,
  }
}

// A stretch's column is named by its position.
fn columns_for(pool: Pool) -> List<data_table.Column> {
  var columns: List<data_table.Column> = [
    data_table.column("product", "Product"),
    data_table.column("calls", "Calls logged"),
    data_table.column("delay", "Half call within"),
  ]

  if has_averages(pool) {
    columns.insert(2, data_table.column("average", "Pieces a call"))
  }

  for at, run in pool.runs() {
    columns.push(data_table.column("{at}", wording.run_dates(run, pool.days), has_data: false))
  }

  columns.push(data_table.column("standing", "By itself"))
  columns
}

pub view ProductTable(finding: PoolFinding) {
  live rows = finding.pool.lines.map(line => row_for(line, finding.pool))
  live columns = columns_for(finding.pool)
  live table = data_table.table(@rows, row => row.product, @columns)

  <section class="panel product-table">
    <h3>"Product by product"</h3>
    <data_table.Table table={@table} label="Product by product" class="in-pane">
      view cell(row, field) {
        match field {
          "product" => <button
            class="link"
            on.click={viewing.follow(:one_product(Subject {
              product: row.product,
              part: finding.part,
            }))}
          >
            {row.product}
          </button>
          "calls" => "{locale.number(row.calls)}"
          "average" => "{wording.average(row.average)}"
          "delay" => "{row.delay.with_noun("day", "days")}{if row.is_borrowed { ", borrowed" } else { "" }}"
          "standing" => <span class="toned verdict-{row.verdict.name}">{row.standing}</span>
          else => if field.to_int() is some(at) and row.in_stretches.get(at) is some(text) {
            {text}
          }
        }
      }
    </data_table.Table>
    if @rows.size > rows_on_a_page { <data_table.Footer table={@table}/> }
  </section>
}
