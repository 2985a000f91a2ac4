# Claims Reserve Review Guide

An HTTP service that walks an actuary through the judgments behind a claims forecast. An analyst
loads a table of cumulative payments. The service forecasts unpaid claims by the chain ladder, and
asks about unusual growth ratios, then averages and the allowance for later growth (the *tail*),
each time choosing the question that could move the estimate most. When the actuary signs, a
reviewer gets the estimate and an account of its movement since the last signed quarter.

## Running it

    stet build && tmp/main

It listens on `HOST` and `PORT` (127.0.0.1:8080), and keeps its data in `DATA` (data/). Set `HOSTS`
to its public names if you deploy it. This takes one small quarter from start to end:

```sh
U=http://127.0.0.1:8080
field() { sed -E "s/.*\"$1\":\"([^\"]*)\".*/\1/"; }
TOKEN=$(curl -s $U/join --json '{"name":"ann","password":"a long password"}' | field token)
api() { curl -s -H "Authorization: Bearer $TOKEN" "$@"; }
Q=$U/books/$(api $U/books --json '{"name":"Motor"}' | field id)/quarters/2025Q4

# The reply's first question is about 2024, whose payments tripled.
api -X PUT $Q/table -H 'Content-Type: text/csv' --data-binary 'year,12,24
2021,1000,1500
2022,1000,1520
2023,1000,1480
2024,1000,3000
2025,1000.50'

api $Q/answers --json '{"version":"'$(api $Q/next | field version)'","answers":[
  {"subject":{"kind":"ratio","year":2024,"from":12,"to":24},"choice":"exclude","note":"One fire"},
  {"subject":{"kind":"average","from":12,"to":24},"choice":{"average":"median"}},
  {"subject":{"kind":"tail"},"choice":{"factor":1.05}}]}'

api $Q/signature --json '{"version":"'$(api $Q/next | field version)'"}'
api $Q/report
```

## The API

A *book* is one line of business. Whoever creates it is its first actuary, and adds other members as
an `analyst`, an `actuary` or a `reviewer`. Reviewers see only signed quarters. Amounts in JSON are
whole cents, and an error has an `error` code and a `message`. `Q` is `/books/:book/quarters/2026Q4`.

| Route | Who | What it does |
|-|-|-|
| `POST /join`, `/login`, `/logout` | anyone | The first two take `name` and `password`, and give a bearer `token` |
| `POST /books`, `GET /books` | members | Creates a book from a `name`, or lists yours (pass `next` as `?from=`) |
| `GET /books/:book` | its people | Shows its people and quarters |
| `POST /books/:book/people` | actuary | Gives the member with that `name` a `role` |
| `DELETE /books/:book/people/:id` | actuary, or that person | Removes them |
| `PUT Q/table` | analyst, actuary | Opens the quarter from CSV or replaces its table, and replies as `next` does |
| `GET Q/next`, `Q/questions` | analyst, actuary | The next question or all of them, with each option's effect |
| `POST Q/answers` | actuary | Records decisions, all or none, and replies as `next` does |
| `POST Q/signature` | actuary | Makes the quarter final, once no question is open |
| `DELETE Q` | actuary | Discards an unsigned quarter and its answers |
| `GET Q/table`, `Q/worksheet` | its people | The figures; the ratios, factors and decisions |
| `GET Q/report` | its people | The estimate, its movements, each year's forecast and the decisions |

Answers and signatures send the `version` that the actuary last saw, and get 409 if it's out of date.
A ratio takes `"keep"`, `"exclude"` or `"explain"`, which keeps it and needs a `note`. A span of ages
takes a `factor`, or an `average`: `weighted`, `simple`, `median`, `last_3` or `last_5`. The tail
takes a `factor` of at least 1. An actuary may answer in any order, change an answer, or decide
something that wasn't asked.

A report's movements come in this order: `corrections` to old figures, `dropped_years`, `payments`,
`experience` (payments against what was expected), `new_ratios`, `new_years`, and one `judgment` for
each choice that differs from last quarter's.

## What's proved, and what's tested

Proved for every table and set of decisions that isn't refused as too large:

- **A report's movements add up exactly** to its estimate less that of the earlier report that it's
  built on. Finding the right earlier report, and which cause gets which amount, are only tested.
- **No exclusion removes paid money.** Each year's forecast has all of its payments to date, and its
  unpaid claims are never negative.
- **A decision stands only while its figures are unchanged,** and the latest one on a subject does
  stand if they are. Those figures are a ratio's two amounts, every pair of amounts in an average's
  span, or those in the last span for the tail. Fetching last quarter's decisions, and turning
  decisions into factors, are only tested.
- **Questions are in order:** ratios first, and within each stage the largest swing first. A swing
  is the furthest that an option's estimate is from the present one. Which questions are asked, and
  the estimates that their swings come from, are only tested.
- A book's name, tables, decisions and reports are opened only for one of its people.

Checked on every change to the store: a signed quarter never changes, quarters are signed in order,
and only actuaries decide and sign.

Only tested: reading CSV, the averages and the forecast (against a plain model and a published
reserve), that signing waits for every answer, that reviewers can't tell there's a draft, races,
crashes and disk faults, and the largest table, through the built server.
