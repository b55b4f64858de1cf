// Undo, Back and Forward, which return to a question that an example or a suggestion replaced.
import test_tabs { BrowserTab, css, open_tab, wait }
import ./steps { figures, open_january, pick_suggestion, suggestion_titles }

with test_tabs

test "a change can be undone" {
  tab = open_january()
  tab.click("Allow Sunbird")
  pick_suggestion(tab, "Allow every satellite")
  expect figures(tab)[0] == "$2,280" and tab.is_checked("Allow Sunbird")
  tab.click("Undo")
  expect figures(tab)[0] == "$2,400" and not tab.is_checked("Allow Sunbird")
}

test "Undo is withdrawn once the question is changed again, so it can't take that change away" {
  tab = open_january()
  tab.click("Is the maize failing?")
  expect tab.is_visible("Undo")
  tab.click("90%")
  wait(1s)
  expect not tab.is_visible("Undo")
}

test "picking an example twice still lets you go back to your own question" {
  tab = open_january()
  tab.double_click("Is the maize failing?")
  tab.click("Undo")
  expect figures(tab) == ["$2,280", "3 of 3", "None"]
}

test "your own question can be had back after browsing the examples" {
  tab = open_january()
  tab.click("Is the maize failing?")
  tab.click("Who is clearing the forest?")
  wait(1m)
  tab.back()
  expect tab.attribute("Is the maize failing?", "aria-pressed") == "true"
  tab.back()
  expect figures(tab) == ["$2,280", "3 of 3", "None"]
}

type Move = change_form | pick_example | pick_suggestion | undo

fn question_shown(tab: BrowserTab) -> List<Text> { tab.texts(css(".requirement, #covered dd")) }

test "Back returns to each question that a click replaced, whatever came between" {
  set_time_limit(120s)
  tab = open_tab("/?q=plot.any.five_days.atlas.10.10.jan.95.none.long_shots")
  var replaced = List<List<Text>>()
  for i, move in [each(Move.all), each(Move.all), Move.pick_example] {
    if move is :pick_example | :pick_suggestion { replaced.push(question_shown(tab)) }
    match move {
      :change_form => tab.click(["Allow Kestrel", "Allow Bateleur"][i])
      :pick_example => tab.click(
        [
          "How fast is the town growing?",
          "Where has the river flooded?",
          "Is there grass for the herds?",
        ][i]
      )
      :pick_suggestion => pick_suggestion(tab, suggestion_titles(tab)[0])
      :undo => if tab.is_visible("Undo") { tab.click("Undo") }
    }
  }

  last = question_shown(tab)
  for earlier in reverse replaced {
    tab.back()
    expect question_shown(tab) == earlier
  }

  for _ in replaced { tab.forward() }
  wait(1s)
  tab.reload()
  expect question_shown(tab) == last
}
