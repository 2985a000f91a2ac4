// Loading a quarter's table.
import random { Rng }
import server/scenarios
import ../histories
import ../samples { csv_2025 }
import ../triangle { Age, Paid, Row, Triangle }
import ./clients { with_server }
import ./team { asked_next, expect_future_zero, new_team, oldest_ratio, tail }

test "an analyst loads one quarter at a time, which reviewers can't see yet" with scenarios {
  with_server(() => {
    team = new_team()
    path = team.path("2025Q4")
    expect team.load("2025Q5", csv_2025).status() == 404
    expect team.load("2025Q4", "year,12\n2025,x").text_at("error") == "bad_table"
    expect team.load("2025Q4", "year,12\n2025,\"1").text_at("error") == "bad_table"
    expect team.reviewer.put("{path}/table", csv_2025, :text).status() == 403
    expect team.load("2025Q4", csv_2025).status() == 200
    expect team.actuary.get("{path}/table").int_at("years.3.paid_cents.1") == 300_000
    expect team.actuary.get(team.book).text_at("draft") == "2025Q4"
    expect team.reviewer.get("{path}/table").status() == 404
    expect not team.reviewer.get(team.book).contains("2025Q4")

    expect team.load("2026Q1", csv_2025).text_at("error") == "other_draft"
    expect team.analyst.delete(path).status() == 403
    expect team.actuary.delete(team.path("2026Q1")).status() == 404
    expect team.actuary.delete(path).status() == 204
    expect team.load("2026Q1", csv_2025).status() == 200
  })
}

test "a zero in a future cell is refused, and no other cell is checked" with scenarios {
  with_server(() => {
    (team, top) = (new_team(), "year,12,24,36\n2023,1000,1500,1650\n")
    expect_future_zero(team.load("2025Q4", top + "2024,1000,1500,0\n2025,1000,0,0"), 3)
    expect_future_zero(team.load("2025Q4", top + "2024,1000,1500\n2025,0,0"), 4)
    expect_future_zero(team.load("2025Q4", top + "2024,1000,1500,0\n2025,1000"), 3)
    expect_future_zero(team.load("2025Q4", top + "2052,1000,0.00,\n2025,1000,0"), 3)
    for rows in ["2024,1000,1500\n2025,0", "2024,1000,0\n2025,1000", "2025,1000,0,5\n2052,0"] {
      expect team.load("2025Q4", top + rows).status() == 200
    }

    expect team.actuary.delete(team.path("2025Q4")).status() == 204
    begun = team.load("2026Q1", top + "2024,1000,1500,0\n2025,1000")
    expect asked_next(begun) == (oldest_ratio.replace("2023", "2024"), "payments_fell")
  })
}

// A table as it could truly be in that quarter, with a cell for each span of months that has begun.
fn true_table(edit rng: Rng, year: Int, quarter: Int) -> Triangle {
  (first_age, spacing) = (1 + rng.below(15), [1, 3, 6, 12][rng.below(4)])
  rows = List.filled_by(1 + rng.below(4), i => {
    var paid = List<Paid>(), next_cell_begins = 1
    for month in 1..=12 * i + 3 * quarter {
      if month < next_cell_begins { continue }
      next_cell_begins = first_age + spacing * paid.size + 1
      paid.push(100 * rng.below(2))
    }

    Row { year: year - i, paid }
  })

  ages = List.filled_by(rows[rows.size - 1].paid.size, i => Age(first_age + spacing * i))
  Triangle { ages, rows: rows.reversed() }
}

test "a true table is accepted, but not once zeros fill any of its blanks" (seed: u64)
    with scenarios {
  with_server(() => {
    team = new_team()
    var rng = random.new(seed)
    for number in 1..=4 {
      year = 1990 + rng.below(36)
      (quarter, table) = ("{year}Q{number}", true_table(edit rng, year, number))
      expect team.load(quarter, histories.csv_of(table)).status() == 200

      var filled = copy table
      for i in reverse 0..table.rows.size {
        blanks = table.ages.size - table.rows[i].paid.size
        if blanks == 0 { continue }
        filled.rows[i].paid.grow_by([1, blanks][rng.below(2)], 0)
        expect_future_zero(team.load(quarter, histories.csv_of(filled)), i + 2)
      }

      expect team.actuary.delete(team.path(quarter)).status() == 204
    }
  })
}

test "a table may lack years, and may have one that's still to come" with scenarios {
  with_server(() => {
    team = new_team()
    loaded =
      team.load("2025Q4", "year,12,24,36\n2021,1000,1500,1650\n2022,1000\n2025,1000\n2052,1000")
    expect loaded.status() == 200 and loaded.int_at("estimate_cents") == 195_000
    expect loaded.int_at("open_questions") == 1 and loaded.json_at("next.subject") == tail

    report = team.actuary.get("{team.path("2025Q4")}/report")
    expect report.int_at("years.size") == 4
    for i in 1..4 { expect report.int_at("years.{i}.unpaid_cents") == 65_000 }
  })
}
