import test_tabs { css, open_tab }
import server/scenarios { anonymous, becomes_true }
import ../share/grades { three_grades }
import ../share/units { Grams, Money, Price }
import ./main { play }
import ./testing/accounts { join_by_form, joined, joined_as, signed_in }
import ./testing/farms { post_prices }
import ./testing/screens { fill_grade, table_rows }

fn refusal_of(grades: List<Grade>) -> Text {
  _ = to_ladder(Sheet { grades }) catch refusal { return refusal.message }
  "accepted"
}

test "a list that would leave a size with no grade, or with two, is refused in plain words" {
  [small, medium, large] = three_grades().grades else panic("there are three")
  expect to_ladder(Sheet { grades: [large, small, medium] }) == three_grades()
  expect refusal_of([]) == "A price list has from 1 to 20 grades."
  expect refusal_of(List.filled(21, small)) == "A price list has from 1 to 20 grades."
  expect refusal_of([medium, large])
    == "Start the smallest grade at 0 g, so that every size has a grade."
  expect refusal_of([small, medium, Grade { ..large, from: 15 }])
    == "Medium and Large both start at 15.0 g."
  expect refusal_of([small, medium, Grade { ..large, price: 5 }])
    == "Large is larger than Medium, so it has to pay more."
  expect refusal_of([small, medium, Grade { ..large, name: "small" }]) == "small is listed twice."
}

test "a farmer can't post prices, and isn't offered the editor" with scenarios, test_tabs {
  play(() => {
    ann = joined("ann")
    change = Edit.of(Sheet { grades: [] }, Sheet { grades: three_grades().grades })
    expect ann.send(Server.prices.post(change)) fails e and e.kind is :forbidden
    expect not ann.open_tab("/prices").is_visible("Post new prices")
    expect ann.open_tab("/prices/edit").is_visible("Only the packing house's buyers can do that.")
  })
}

test "a buyer can't overwrite prices that they haven't seen" with scenarios {
  play(() => {
    (admin, (bea, _)) = (signed_in("admin"), joined_as("bea", :buyer))
    post_prices(admin)
    seen = bea.send(Server.prices.to_edit())
    post_prices(admin, three_grades(large: 7))
    expect bea.send(Server.prices.post(Edit.of(seen, seen))) fails e
      and e.code == "changed_elsewhere"
  })
}

// ## Through the page

test "a buyer writes the first list, and mends a mistake in it" with scenarios, test_tabs {
  play(() => {
    tab = signed_in("admin").open_tab("/")
    tab.click("post your prices")
    fill_grade(tab, 1, "Big", "18.5", "3")
    fill_grade(tab, 2, "Little", "0", "3.25")
    fill_grade(tab, 3, "Unwanted", "30", "9")
    tab.click("Remove grade 3")
    tab.click("Post prices")
    expect tab.is_visible("Big is larger than Little, so it has to pay more.")
    tab.type("Price of grade 1", "5.10")
    tab.click("Post prices")
    expect tab.texts(css("tbody td")) == [
      "Big", "18.5 g and over", "$5.10", "No change", "Little", "Under 18.5 g", "$3.25",
      "No change",
    ]
  })
}

test "the usual count grades only need their prices" with scenarios, test_tabs {
  play(() => {
    tab = signed_in("admin").open_tab("/prices")
    tab.click("Post new prices")
    tab.click("Start from the usual count grades")
    for number in 1..=8 { tab.type("Price of grade {number}", "{number}") }
    tab.click("Post prices")
    expect tab.texts(css("tbody td"))[4..7] == ["30/40", "25.0 g to 33.3 g", "$7.00"]
  })
}

test "a farmer's open screen shows new prices, and how each has moved" with scenarios, test_tabs {
  play(() => {
    admin = signed_in("admin")
    post_prices(admin)
    tab = joined("ann").open_tab("/prices")
    post_prices(admin, three_grades(medium: 4.8, large: 7))
    post_prices(admin, three_grades(medium: 4.8, large: 7))  // The same list again isn't a new one.
    expect becomes_true(15s, () => tab.is_visible("$7.00"))
    expect table_rows(tab) == [
      "Large | 20.0 g and over | $7.00 | Up $0.50",
      "Medium | 15.0 g to 19.9 g | $4.80 | Down $0.20",
      "Small | Under 15.0 g | $4.00 | No change",
    ]
  })
}

// Posts the usual three grades and then these, and returns what the page says of each one's change,
// smallest first.
fn changes_shown(grades: List<Grade>) -> List<Text> {
  admin = signed_in("admin")
  post_prices(admin)
  post_prices(admin, Ladder { grades })
  admin.open_tab("/prices").texts(css("tbody td:last-child")).reversed()
}

test "a price cut isn't shown as a rise when its grade starts a little sooner"
    with scenarios, test_tabs {
  play(() => {
    [small, medium, large] = three_grades().grades else panic("there are three")
    expect changes_shown([small, medium, Grade { ..large, from: 19.5, price: 6 }])
      == ["No change", "No change", "From −$0.50 to +$1.00, by size"]
  })
}

fn signed(change: Money) -> Text {
  "{if change > 0 { "+" } else if change < 0 { "−" } else { "" }}${change.abs()}"
}

test "the change that's shown for a grade is true of every size in it" with scenarios, test_tabs {
  play(() => {
    [small, medium, large] = three_grades().grades else panic("there are three")
    now = Ladder {
      grades: [
        small,
        Grade { ..medium, from: each(14.9, 15, 15.1) },
        Grade { ..large, from: each(19.9, 20, 20.1), price: each(6, 7) },
      ],
    }

    sizes = List.filled_by(2_001, tenths => Grams.units(tenths))
    for position, shown in changes_shown(now.grades) {
      changes = sizes
        .filter(size => now.position_of(size) == position)
        .map(size => now.grade_of(size).price - three_grades().grade_of(size).price)
      (least, most) = (changes.sorted()[0], changes.sorted()[changes.size - 1])
      expect shown
        == if least != most {
          "From {signed(least)} to {signed(most)}, by size"
        } else if most == 0 {
          "No change"
        } else {
          "{if most > 0 { "Up" } else { "Down" }} ${most.abs()}"
        }
    }
  })
}

test "a new farm is told that there are no prices yet, and a visitor is told nothing"
    with scenarios, test_tabs {
  play(() => {
    expect anonymous().send(Server.prices.current()) fails e and e.kind is :signed_out
    tab = open_tab("/prices")
    join_by_form(tab, "ann")
    expect tab.is_visible("The packing house hasn't posted its prices yet.")
  })
}
