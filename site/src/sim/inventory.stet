// One row for every copy in the county.
import fields
import ../rules/ledger { Ledger }
import ./catalog { Title }
import ./county { County }
import ./status { status_of }
import ./plan

pub data Holding {
  name: Text,
  title: Title,
  item: Int,
  status: Text,
  place: Text,
  promised_to: Text,
  days_there: Int,
}

pub Holding is fields.Fields

pub fn holdings(county: County) -> List<Holding> {
  Title.all.flat_map(
    title => county.ledger(title).in_county().map(item => holding(county, title, item))
  )
}

fn holding(county: County, title: Title, item: Int) -> Holding {
  ledger = county.ledger(title)
  Holding {
    name: title.copy_name(item),
    title,
    item,
    status: status_of(ledger, item).label,
    place: place_text(ledger, item),
    promised_to: ledger.promised_to(item).map(it => "{it.reader} at {it.branch.label}") else "",
    days_there: (county.now() - ledger.item(item).since) / 24,
  }
}

fn place_text(ledger: Ledger, item: Int) -> Text {
  match ledger.item(item).place {
    :branch(branch) => branch.label
    :van(route) => "The {route.label} van"
    :on_loan(loan) => "With {loan.reader}"
    :on_order(_) => panic("a copy that's on order isn't in the county")
  }
}

test "a row says where its copy is, who it's for, and how long it has been there" {
  var county = County(plan.usual_plan)
  for reader in ["Ada", "Bea"] { _ = county.request(:kidnapped, reader, :central) }
  row = holding(county, :kidnapped, 0)
  expect (row.name, row.status, row.place, row.promised_to)
    == ("Kidnapped #1", "Waiting for a van", "Highmoor", "Bea at Central")

  for _ in 0..5 { _ = county.advance() }
  expect holding(county, :kidnapped, 0).place == "The Hill van"
  while county.now() < 56 { _ = county.advance() }
  expect [0, 8].map(item => holding(county, :kidnapped, item)).map(it => (it.place, it.days_there))
    == [("Central", 1), ("With Ada", 0)]
}
