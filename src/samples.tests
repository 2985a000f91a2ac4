// Tables and decisions for the tests.
import ./choices { Choice, Subject }
import ./decisions { basis_for, Decision }
import ./growth { Span }
import ./triangle { Paid, Premium, Row, Triangle }
import ./triangle_csv

// By then, no cell is still to come.
pub fn read_table(csv: Str) -> Triangle { triangle_csv.parse(csv, "9999Q4") }

pub const first_span = Span { from: 12, to: 24 }
pub const second_span = Span { from: 24, to: 36 }

// 2023's growth from 12 to 24 months is unusual, and so is 2022's from 24 to 36.
pub const csv_2025 = """
  year,12,24,36
  2020,1000,1500,1650
  2021,1000,1520,1672
  2022,1000,1480,1665
  2023,1000,3000,3300
  2024,1000,1500
  2025,1000
  """

pub fn table_2025() -> Triangle { read_table(csv_2025) }

// Its factors are 2.5 and 1.2, so by the chain ladder it leaves 0, 250 and 1,600 unpaid.
pub const premium_csv = """
  year,premium,12,24,36
  2023,2000,400,1000,1200
  2024,2000,500,1250
  2025,2500,800
  """

// Few values, so that ties, zeros, falls and unchanged figures are all common.
pub type Cell = Int where 0 <= it <= 7

const amounts: [Paid; 8] = [10_000, 15_001, 15_300, 16_777, 0, 90_000, 9_000, 15_001]

// Generated tests take this, and make a table of up to six years and four ages from it.
pub data Sketch {
  starts_late: Bool,
  first: (Cell, List<Cell>),
  rest: List<(Cell, List<Cell>)>,
  premiums: List<Cell>,
}

pub fn Sketch.table(self) -> Triangle {
  var rows = List<Row>(), width = 1
  for i, (first, later) in [@first] + @rest.first_items(5) {
    paid = ([first] + later.first_items(3)).map(cell => amounts[cell])
    width = max(width, paid.size)
    premium = Premium.of(@premiums.get(i).map(cell => amounts[cell]) else 0)
    rows.push(Row { year: i + if @starts_late { 2021 } else { 2020 }, paid, premium })
  }

  Triangle { ages: List.filled_by(width, i => 12 * (i + 1)), rows }
}

pub fn decide(table: Triangle, subject: Subject, choice: Choice) -> Decision {
  basis = basis_for(table, subject) else panic("the table has that subject")
  Decision(subject, choice, note: none, basis, by: "ann", at: Moment.epoch(), quarter: "2025Q4")
}
