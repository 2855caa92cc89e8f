// Outcomes and people whose names read alike.
import calls { Edit }
import unicode
import server/backend
import server/http
import server/saved_state
import server/scenarios { checkpoint }
import server/verbs { Verbs }
import ../share/wording { OutcomeName, Wording }
import ./account { mail_count, signed_in }
import ./drafts
import ./main { play }
import ./observatory {
  Observatory, answer, close_question, expect_keeps, new_observatory, open_draft,
}
import ./panels
import ./people { invited }
import ./questions
import ./refusals { name_is_taken }
import ./results
import ./routes
import ./samples { leaning_first, what_next, worded }
import ./state { Question, database }

// Tries these outcomes in a new question, in an edit and in a follow-up.
fn expect_outcomes(lab: Observatory, first: OutcomeName, second: OutcomeName, are_alike: Bool) {
  asked = worded("What next?", [first, "Fades", second])
  draft_id = lab.fay.send(Server.drafts.add(what_next()))
  adding = Server.drafts.add(asked)
  rewording = Server.drafts.reword(draft_id, Edit.of(what_next(), asked))
  following = Server.drafts.add_follow_up(lab.id, 0, asked)
  if are_alike {
    (before, clash) =
      (lab.fay.send(Server.questions.list()), "Two outcomes are called “{second.trim()}”.")
    expect lab.fay.send(adding) fails e and e.message == clash
    expect lab.fay.send(rewording) fails e and e.message == clash
    expect lab.fay.send(following) fails e and e.message == clash
    expect lab.fay.send(Server.questions.list()) == before
    expect lab.fay.send(Server.questions.details(draft_id)).wording == what_next()
  } else {
    _ = lab.fay.send(rewording)
    for id in [lab.fay.send(adding), draft_id, lab.fay.send(following)] {
      expect lab.fay.send(Server.questions.details(id)).wording == asked
    }
  }
}

test "outcomes that read alike are refused, wherever they're worded" with scenarios {
  pair: (OutcomeName, OutcomeName) =
    each(("Lava dome", "Lava  dome"), ("Büyük ışık", "BÜYÜK IŞIK"), ("Erupts", "Erupts\u{200b}"))
  play(() => expect_outcomes(new_observatory(), pair.0, pair.1, are_alike: true))
}

test "a space between words still tells outcomes apart" with scenarios {
  play(() => expect_outcomes(new_observatory(), "Lava dome", "Lavadome", are_alike: false))
}

test "a character that shows as nothing doesn't free a name" with scenarios {
  name = each("Cy\u{200b} Tan", "Cy Tan\u{2060}")
  play(() => {
    _ = invited("cy", shown_as: "Cy Tan")
    (admin, since) = (signed_in("admin"), checkpoint())
    expect admin.send(Server.people.invite(name, "tan@example.com", :scientist)) fails e
      and e.message == name_is_taken
    expect mail_count(since) == 0
    expect admin.send(Server.people.list()).map(it => it.name) == ["Ada", "Cy Tan"]
  })
}

// No two of these read alike.
table Meant | plain: Str {
  dome      | "Lava dome"
  joined    | "Lavadome"
  accented  | "Lavá dome"
  cyrillic  | "L\u{430}va dome"
  turkish   | "Büyük ışık"
}

const unseen: List<Text> = [
  "\u{200b}", "\u{2060}", "\u{ad}", "\u{200d}", "\u{200e}", "\u{feff}", "\u{34f}", "\u{fe0f}",
  "\u{e0041}", "\u{fffc}", "\u{7f}",
]

const spaces: List<Text> = ["  ", "\u{a0}", " \t", "\u{3000}", "\u{2800}"]

// None of these changes how a name reads.
type Disguise = shout | split_accents | respace(which: u8) | pad | hide(which: u8, at: u8)
type Disguises = List<Disguise> where it.size <= 4

fn disguised(meant: Meant, disguises: [Disguise]) -> Text {
  var name = Text(meant.plain)
  for disguise in disguises {
    name = match disguise {
      :shout => unicode.upper(name)
      :split_accents => unicode.nfd(name)
      :respace(which) => name.replace(" ", spaces[which % spaces.size])
      :pad => " {name} "
      :hide(which, at) => {
        start = name.first_bytes(at % (name.size + 1))
        "{start}{unseen[which % unseen.size]}{name[start.size..]}"
      }
    }
  }

  name
}

test "outcomes and people clash exactly when their names read alike" (
  meant: Meant,
  other: Meant,
  first_disguises: Disguises,
  second_disguises: Disguises,
) with scenarios {
  set_time_limit(5m)
  second_meant = each(meant, other)
  (first, second) = (disguised(meant, first_disguises), disguised(second_meant, second_disguises))
  are_alike = meant == second_meant
  play(() => {
    lab = new_observatory()
    expect_outcomes(lab, first, second, are_alike)

    lab.fay.send(Server.people.invite(first, "first@example.com", :scientist))
    inviting = Server.people.invite(second, "second@example.com", :scientist)
    if are_alike {
      expect lab.fay.send(inviting) fails e and e.message == name_is_taken
    } else {
      lab.fay.send(inviting)
    }
  })
}

fn two_domes() -> Wording { worded("What next?", ["Lava dome", "Lava  dome"]) }

// Stands in for the release that saved such a draft, since no route will now.
fn save_two_domes(staff: backend.Staff, request: http.Request) -> http.Response {
  database.write(request, staff, (db, tx) => {
    db.questions.insert("old", Question {
      wording: two_domes(),
      author_id: tx.user_id,
      since: tx.now,
    })

    http.empty(204)
  })
}

fn either_release() -> u8 {
  if Env.get("RELEASE") != "earlier" { return main.main() }
  serve_as_earlier() catch _ { return 1 }
  0
}

fn serve_as_earlier() {
  with saved_state.Store = database.open(state.store_options) {
    http.serve(
      "127.0.0.1",
      scenarios.port,
      routes.config(),
      routes.identify,
      backend.error_response,
      store: database.upkeep(),
      router => {
        routes.add(edit router)
        router.write("POST /two_domes", save_two_domes)
      },
    )
  }
}

test "a question that was opened with outcomes that read alike still runs" with scenarios {
  scenarios.run(either_release, settings: main.test_settings(), () => {
    lab = new_observatory()
    scenarios.start(["RELEASE=earlier"])
    expect lab.fay.post("/two_domes", "").status() == 204
    lab.fay.send(Server.panels.add("old", [lab.ann_id]))
    open_draft(lab.fay, "old")

    scenarios.start(["RELEASE=this"])
    answer(lab.ann, "old", leaning_first)
    close_question(lab.fay, "old")
    expect lab.ann.send(Server.results.pooled("old"))?.outcomes.map(it => it.odds) == [625, 375]

    // In a new round they're still two bets, each with its own last range.
    id = lab.fay.send(Server.drafts.ask_again("old"))
    open_draft(lab.fay, id)
    expect_keeps(lab.ann, id, ["60–65%", "35–40%"])
  })
}
