// A proposal that has been typed but not sent belongs to its own word's form.
import test_tabs { BrowserTab, css }
import server/scenarios { wait }
import ./main { play }
import ./proposals
import ./team { gather }

with scenarios, test_tabs

test "a missing word's form shows nothing of the draft that led to it, which is there afterward" {
  play(() => {
    tab = gather().wren.open_tab("/propose/kid")
    tab.type("Definition", "a young goat")
    tab.click(css(".findings a"))
    tab.click("Propose an entry")
    expect tab.value("Word") == "goat" and tab.value("Definition") == ""
    expect not tab.screen().contains("a young goat") and not tab.is_visible("Discard")
    tab.type("Definition", "a small animal")
    tab.type("Example", "The goat ate.")
    tab.click("Send to the editors")

    is_by_address = each(false, true)
    if is_by_address {
      tab.visit("/propose/kid")
    } else {
      for _ in 0..3 { tab.back() }
    }

    expect tab.value("Word") == "kid" and tab.value("Definition") == "a young goat"
    expect tab.texts(css(".marked .mark-pending")) == ["goat"]
  })
}

// `blank` is the form that "Propose a word" opens, and `cat` has an entry.
type Form = blank | kid | goat | cat
type Doing = look | write | discard | reload

fn open_form(tab: BrowserTab, form: Form) {
  tab.visit(if form is :blank { "/workshop" } else { "/workshop/{form.name}" })
  tab.click(match form {
    :blank => "Propose a word"
    :cat => "Propose a revision"
    else => "Propose an entry"
  })
}

test "whatever is done on other forms, each shows its own draft and no other" (
  steps: [(Form, Doing); 6],
) {
  set_time_limit(120s)
  play(() => {
    crew = gather()
    crew.publish("cat", "a small animal")
    tab = crew.wren.open_tab("/")
    var kept = Set<Form>()
    for (form, doing) in Form.all.map(it => (it, Doing.write))
        + steps
        + Form.all.map(it => (it, Doing.look)) {
      open_form(tab, form)
      match doing {
        :look => {}
        :write => {
          tab.type("Definition", "a {form.name}-draft")
          kept.add(form)
        }
        :discard => if tab.is_visible("Discard") {
          tab.click("Discard")
          kept.swap_remove(form)
        }
        :reload => tab.reload()
      }

      shown = Form.all.filter(other => tab.screen().contains("{other.name}-draft"))
      expect shown == Form.all.filter(other => other == form and kept.has(form))
      expect (tab.value("Definition") == "a {form.name}-draft") == kept.has(form)
    }
  })
}

test "a draft that's begun from “Define” is found again by a link without its capitals" {
  play(() => {
    crew = gather()
    team.propose(crew.wren, "Tuesday", "not Monday")
    tab = crew.wren.open_tab("/workshop")
    tab.click("Define Monday")
    tab.type("Definition", "a day")
    tab.visit("/workshop/monday")
    tab.click("Propose an entry")
    tab.click("Continue here")
    expect tab.value("Word") == "Monday" and tab.value("Definition") == "a day"
  })
}

test "a writer is led back to a proposal that they sent, but that wasn't saved" {
  play(() => {
    wren = gather().wren
    first = wren.open_tab("/propose/kid")
    first.type("Definition", "a young goat")
    first.type("Example", "The kid ate.")
    first.set_network(:late_request(20s))
    first.click("Send to the editors")
    first.close()

    tab = wren.open_tab("/workshop")
    tab.click("See it")
    wait(30s)
    expect wren.send(Server.proposals.open("kid")) is none
    expect tab.value("Word") == "kid" and tab.value("Definition") == "a young goat"
  })
}

test "an earlier release's address for a word's form leads to that form, and to its draft" {
  (word, path) = each(("kid", "kid"), ("o'clock", "o%27clock"), ("cat", "cat"), ("big", "big"))
  play(() => {
    crew = gather()
    crew.publish("cat", "a small animal")
    tab = crew.wren.open_tab("/propose?word={word}")
    expect tab.address() == "/propose/{path}" and tab.value("Word") == word
    expect tab.is_visible("Propose a revision") == (word == "cat")

    tab.type("Definition", "a young goat")
    tab.click("Workshop")
    tab.visit("/propose?word={word}")
    expect tab.value("Definition") == "a young goat"
  })
}
