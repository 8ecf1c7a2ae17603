import calls { Edit, Seen }
import server/access_test { Customer }
import server/scenarios { anonymous }
import server/two_worlds
import ./account { joined, signed_in }
import ./checking
import ./history
import ./main { play }
import ./people { invited }
import ./state { Sighting }
import ./team
import ./vocabulary
import ./words
import ./proposals
import ./dictionary

// The team shares its data, so this tests the roles. It finds each export by itself.
test "each route refuses the roles that it isn't for" with scenarios {
  set_time_limit(5m)
  access_test.run(play, set_up_users, [
    :shared("/_calls/account/join"),
    :shared("/_calls/reset/*"),
    :shared("/_calls/dictionary/browse"),
    :shared("/_calls/vocabulary/list"),
    :shared("/_calls/words/*"),
    :shared("/_calls/workshop/overview"),
    :shared("/_calls/history/*"),
    :shared("/_calls/proposals/*"),
    :shared("/_calls/checking/preview"),
  ])
}

// The test above lets a `:shared` route send anything. The next two play a scene twice, changing
// only a secret, and fail if any route then sends an outsider something different.
test "only the chief editor can tell what a member's email address is" with scenarios {
  set_time_limit(5m)
  two_worlds.run(play, worlds => {
    (chief, (bo, _)) = (signed_in("chief"), invited("bo"))
    _ = worlds.secretly_either(
      owner: chief,
      outsiders: [copy bo, anonymous()],
      () => chief.post_call(Server.people.invite("Ann", "ann@example.com", :reader)),
      () => chief.post_call(Server.people.invite("Ann", "amy@example.com", :reader)),
    )

    // The test can't make this one's arguments by itself.
    correction = Server.vocabulary.correct_capitals("ann", Edit.of("ann", "Ann"))
    for outsider in [bo, anonymous()] { expect outsider.send(correction) fails _ }
  })
}

test "nobody outside the team can tell what has been proposed or said" with scenarios {
  set_time_limit(5m)
  two_worlds.run(play, worlds => {
    (crew, reader) = (team.gather(), joined("rae"))
    crew.publish("cat", "animal")
    _ = worlds.secretly(owner: crew.wren, outsiders: [copy reader, anonymous()], () => {
      team.propose(crew.wren, "cat", "a small animal", "cats")
      crew.wren.send(Server.history.comment("cat", "Too short."))
      crew.wren.post_call(Server.proposals.propose(team.wording("kitten", "a young cat")))
    })

    // These take more arguments than the test can combine by itself.
    guess = team.wording("kitten", "a young cat")
    for outsider in [reader, anonymous()] {
      expect outsider.send(Server.checking.preview("litter", "", "kitten", "")) fails _
      expect outsider.send(Server.proposals.reword("kitten", Edit.of(guess, guess))) fails _
      expect outsider.send(Server.dictionary.browse("kitten", "K", 1)).articles.is_empty()
      expect outsider.send(Server.dictionary.browse("cats", "", 1)).articles.is_empty()
      expect outsider.send(Server.words.look_up("cats")) is none
    }
  })
}

// What a role may use comes after `except`, so that a route that's added later is refused too.
const not_for_readers = """
  /_calls/* except /_calls/account/* /_calls/reset/* /_calls/session /_calls/sign_out
  /_calls/dictionary/browse /_calls/vocabulary/list /_calls/words/look_up
  """

// This is called for each of two users, on one server. If the test can't make an export work, it
// prints a line to add here, and a release waits for that.
fn set_up_users(name: Str) -> Customer {
  (reader, signed_out, chief) = (joined(name), joined("old-{name}"), signed_in("chief"))
  expect signed_out.post("/_calls/sign_out", "").status() == 204
  ((editor, _), (writer, _)) =
    (invited("editor-{name}", :editor), invited("writer-{name}", :writer))
  (leaver, leaver_id) = invited("left-{name}", :editor)
  chief.send(Server.people.set_disabled(leaver_id, true))
  _ = chief.send(Server.vocabulary.add("animal small spare\nbe = am, is"))
  chief.send(Server.vocabulary.make_basic("monday", "Monday"))
  _ = chief.send(Server.vocabulary.correct_capitals("monday", Edit.of("Monday", "Monday")))
  chief.send(Server.vocabulary.remove_form("be", "am"))
  chief.send(Server.words.withdraw(Seen.of(Sighting { word: "spare", wording: none })))
  team.propose(writer, "old{name}", "animal")
  team.accept(editor, "old{name}")
  team.propose(writer, "old{name}", "small animal")
  team.accept(editor, "old{name}")
  team.undo(editor, "old{name}")
  team.propose(writer, name, "animal")
  team.reword(writer, name, "small animal")
  Customer {
    people: [copy editor, copy writer, copy reader],
    staff: [chief],
    staff_only: [
      "/_calls/people/*", "/_calls/vocabulary/add", "/_calls/vocabulary/make_basic",
      "/_calls/vocabulary/correct_capitals", "/_calls/vocabulary/remove_form",
    ],
    refused: [
      (signed_out, "/_calls/account/my_name"),
      (leaver, not_for_readers),
      (reader, not_for_readers),
      (writer, "/_calls/words/undo /_calls/words/offered_undo"),
      (editor, "/_calls/people/*"),
    ],
  }
}
