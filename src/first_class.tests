// Follows "A first class" in README.md, so change the two together.
import test_tabs { BrowserTab, css, open_tab }
import server/scenarios { becomes_true }
import ./kitchen { headlines, join_by_form, names_at, Scores, sign_in_by_form }
import ./main { play }

fn score_dashi(tab: BrowserTab, scores: Scores) {
  tab.click("Dashi: salt {scores.0}")
  tab.click("Dashi: sourness {scores.1}")
  tab.click("Dashi: sweetness {scores.2}")
}

fn join_and_taste(tab: BrowserTab, name: Str, code: Str, scores: Scores) {
  join_by_form(tab, name)
  tab.type("Class code", code)
  for target in ["Join class", "Score Broths"] { tab.click(target) }
  score_dashi(tab, scores)
}

test "the README's first class goes as it says" with scenarios, test_tabs {
  play(() => {
    chef = open_tab("/")
    sign_in_by_form(chef, "admin", "a-password")
    chef.type("Class name", "Sauces")
    chef.click("Start class")
    code = copy chef.texts(css(".class-code"))[0]

    chef.click("Tastings")
    chef.type("New tasting", "Broths")
    chef.click("Add tasting")
    chef.type("New dish", "Dashi")
    chef.click("Add dish")
    score_dashi(chef, (5, 5, 5))
    chef.click("Open to students")

    student = open_tab("/", browser: "private")
    join_and_taste(student, "Ann", code, (7, 6, 5))
    student.click("Sign out")
    join_and_taste(student, "Bo", code, (3, 7, 5))

    expect becomes_true(15s, () => chef.is_visible("2 of 2 finished"))
    for target in ["Close tasting", "Close and reveal"] { chef.click(target) }
    expect chef.texts(css(".readings td"))
      == ["Ann", "1", "+2.0", "+1.0", "0.0", "Bo", "1", "−2.0", "+2.0", "0.0"]

    for target in ["Sauces", "Pairs", "Suggest pairs"] { chef.click(target) }
    expect names_at(chef, 1) == ["Ann", "Bo"]
    expect chef.texts(css(".together .cook > span")) == ["Together", "0.0", "+1.5", "0.0"]
    expect chef.texts(css(".station .badge")) == ["Check sourness"]
    chef.click("Publish pairs")

    student.click("Sauces")
    expect headlines(student) == ["You're cooking with Ann", "Double-check the sourness together"]
    student.click("Sign out")
    sign_in_by_form(student, "Ann", "a-password")
    student.click("Sauces")
    expect headlines(student) == ["You're cooking with Bo", "Double-check the sourness together"]
  })
}
