// Scenes get their users from `joined` and `signed_in`, and from `invited` in people.tests.
import json
import test_tabs { BrowserTab, css, open_tab }
import server/scenarios {
  Checkpoint, Reply, TestClient, anonymous, as_user, becomes_true, checkpoint, last_as_reply,
}
import ./main { play }
import ./people { invited }
import ./reset

// Returns a scientist who has accepted an invitation.
pub fn joined(name: Str) -> TestClient { invited(name).0 }

// Returns the code from the link that starts the newest mail to them.
pub fn mailed_code(name: Str, since: Checkpoint) -> Text {
  to_them: Text = "MAIL {name.lower_ascii()}@example.com"
  expect becomes_true(20s, () => not since.outgoing_calls(to_them).is_empty())
  line = copy last_as_reply(since.outgoing_calls(to_them)).body.lines()[0]
  Text(line.cut('#').1 else panic("the mail has no link"))
}

// Mail is sent in the background, so this gives it time.
pub fn mail_count(since: Checkpoint) -> Int {
  scenarios.wait(1m)
  since.outgoing_calls("MAIL").size
}

// Ada, the admin from the settings in `play`, is `signed_in("admin")`.
pub fn signed_in(name: Str) -> TestClient {
  signing_in = Server.account.sign_in("{name}@example.com", "a-password")
  as_user(name).with_login(anonymous().post_call(signing_in))
}

pub fn sign_in_by_form(tab: BrowserTab, name: Str, password: Str) {
  tab.type("Email", "{name}@example.com")
  tab.type("Password", password)
  tab.click("Sign in")
}

test "signing in takes the right password, which its owner can change" with scenarios, test_tabs {
  play(() => {
    (_, tab) = (joined("ann"), open_tab("/"))
    sign_in_by_form(tab, "ann", "a-wrong-one")
    expect tab.is_visible("Those details don't match an account.")
    sign_in_by_form(tab, "ann", "a-password")
    tab.visit("/account")
    tab.type("Current password", "a-password")
    tab.type("New password", "another-password")
    tab.click("Change password")
    expect tab.is_visible("Your password has been changed.")
  })
}

test "a visitor isn't offered an account, and is told to ask for an invitation"
    with scenarios, test_tabs {
  play(() => {
    tab = open_tab("/")
    expect tab.texts(css("button, a")) == ["Sign in", "Forgot your password?"]
    expect tab.is_visible("No account yet? Ask a facilitator for an invitation.")
  })
}

// The request is written out, so that this would notice if a parameter were renamed.
fn post_join(name: Str, code: Text?) -> Reply {
  email = "{name}@example.com"
  body =
    json.fill(`{"name": ?, "email": ?, "password": "a-password", "code": ?}`, name, email, code)
  anonymous().post("/_calls/account/join", body)
}

test "a request to join is refused, with or without a code, and mails nothing" with scenarios {
  play(() => {
    (admin, before_inviting) = (signed_in("admin"), checkpoint())
    admin.send(Server.people.invite("ann", "ann@example.com", :scientist))
    codes: List<Text?> = [none, "", mailed_code("ann", before_inviting)]
    (everyone, since) = (admin.send(Server.people.list()), checkpoint())
    for name in ["ann", "bo"] {
      for code in codes {
        reply = post_join(name, code)
        expect reply.status() == 403 and reply.contains("You need an invitation to join.")
      }

      expect anonymous().send(Server.account.sign_in("{name}@example.com", "a-password")) fails _
    }

    // Nor does a stranger get in by saying that he has forgotten his password.
    anonymous().send(Server.reset.send_link("bo@example.com"))
    expect mail_count(since) == 0
    expect admin.send(Server.people.list()) == everyone
  })
}
