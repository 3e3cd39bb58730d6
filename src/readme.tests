// Follows the example in README.md.
import test_tabs { css, open_tab }
import server/scenarios { wait }
import ./main { play }
import ./testing/accounts { join_by_form, sign_in_by_form }
import ./testing/screens { add_sample_by_form, fill_grade }
import ./testing/values { march }

test "the example has the same figures on each day of the week" with scenarios, test_tabs {
  set_time_limit(2m)
  play(() => {
    today = each(1..=7)
    wait(24h * (today - 1))

    office = open_tab("/")
    sign_in_by_form(office, "admin", "a-password")
    office.click("post your prices")
    fill_grade(office, 1, "Small", "0", "4.00")
    fill_grade(office, 2, "Medium", "15", "5.00")
    fill_grade(office, 3, "Large", "20", "6.50")
    office.click("Post prices")

    farm = open_tab("/", browser: "private")
    join_by_form(farm, "ann")
    farm.click("Add a pond")
    farm.type("Pond name", "North")
    farm.type("Shrimp alive", "100000")
    farm.type("Losses per week (%)", "2")
    farm.type("Feed per day ($)", "100")
    farm.click("Add")

    expect farm.value("Sampled on") == "{march(today)}"
    add_sample_by_form(farm, today, "17.0")
    add_sample_by_form(farm, today - 7, "15.5")
    expect farm.texts(css(".key-figures dd"))[0] == "1.5 g a week"

    for step in ["This week: $8,500", "Request this harvest"] { farm.click(step) }
    expect farm.texts(css("dialog dd"))[1..] == ["17.0 g, grade Medium", "1,700 kg", "$5.00 a kg"]
    farm.click("Send request")

    for step in ["Harvests 1", "North", "Confirm prices"] { office.click(step) }
    office.type("Medium ($ per kg)", "5.20")
    office.click("Confirm")
    expect office.texts(css(".stats dd")) == ["1,700 kg", "$5.20 a kg", "$8,840.00"]
  })
}
